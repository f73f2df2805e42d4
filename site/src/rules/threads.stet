// The threads of the wheel, which show who had to do with whom, and how they parted.
import ./animals { Animal }
import ./chronicle { Chronicle }
import ./evidence

// The last deed between the two was the giver's kindness or wrong to the receiver.
pub data Thread { giver: Animal, receiver: Animal, is_bitter: Bool }

pub fn Thread.joins(self, one: Animal, another: Animal) -> Bool {
  (@giver == one and @receiver == another) or (@giver == another and @receiver == one)
}

fn thread_between(chronicle: Chronicle, one: Animal, another: Animal) -> Thread? {
  claim (result is not none) == evidence.have_met(chronicle.verses, one, another)
  claim if result is some(thread) {
    thread.joins(one, another) and evidence.bears_out(chronicle.verses, thread)
  }

  last = try chronicle.act_at(try chronicle.dealings(one, another).last())
  Thread { giver: last.giver(), receiver: last.receiver(), is_bitter: last.deed.is_betrayal }
}

// Each pair is looked at once, from the side of the animal that's listed later.
fn threads_to_smaller(chronicle: Chronicle, one: Animal) -> List<Thread> {
  claim every thread in result { evidence.bears_out(chronicle.verses, thread) }
  claim every another: Animal {
    if Int(another) < Int(one) and evidence.have_met(chronicle.verses, one, another) {
      result.any(thread => thread.joins(one, another))
    }
  }

  Animal.all[..Int(one)].filter_map(another => thread_between(chronicle, one, another))
}

pub fn threads(chronicle: Chronicle) -> List<Thread> {
  claim never panics
  claim every thread in result { evidence.bears_out(chronicle.verses, thread) }
  claim every one: Animal {
    every another: Animal {
      if evidence.have_met(chronicle.verses, one, another) {
        result.any(thread => thread.joins(one, another))
      }
    }
  }

  var found = List<Thread>()
  for one in Animal.all { found.append(threads_to_smaller(chronicle, one)) }
  prove every one: Animal {
    every another: Animal {
      if Int(another) < Int(one) and evidence.have_met(chronicle.verses, one, another) {
        found.any(thread => thread.joins(one, another))
      }
    }
  }

  found
}
