// The guests that the page tests share, each as a name, a space and a year.
import test_tabs { BrowserTab, css }

pub const six: List<Text> = ["Ana 1990", "Bo 1989", "Cy 1994", "Di 1993", "Ed 1988", "Flo 1986"]

pub const twelve: List<Text> =
  six + ["Gus 1991", "Hal 1992", "Ivy 1995", "Jo 1996", "Kit 1997", "Lu 1987"]

pub fn add(tab: BrowserTab, guests: [Text]) {
  for guest in guests {
    (name, year) = guest.cut_last(' ')
    tab.type("New guest’s name", name)
    tab.type("New guest’s birth year", year else panic("a guest has a year"))
    tab.click("Add guest")
  }
}

pub fn correct(tab: BrowserTab, name: Str, field: Str, typed: Str) {
  tab.click("Correct {name}")
  tab.type("Corrected {field}", typed)
  tab.click("Save")
}

pub fn listed(tab: BrowserTab) -> List<Text> { tab.texts(css(".guests .who")) }
