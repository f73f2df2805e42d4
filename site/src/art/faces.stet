// The twelve faces. Each is drawn around the origin, and fits in a square of 100 units.
import ../rules/animals { Animal }

const ink: Literal = "#2a2036"
const cream: Literal = "#fbf1dc"
const pink: Literal = "#f2a3a0"

pub table fur(animal: Animal) -> Literal {
  :mouse    => "#b9b3cf"
  :frog     => "#86c463"
  :hedgehog => "#8a6446"
  :hare     => "#dcb583"
  :duck     => "#fbe38e"
  :otter    => "#b07a52"
  :fox      => "#ee7d3b"
  :badger   => "#8f93a3"
  :tortoise => "#7d9150"
  :boar     => "#a0727a"
  :elk      => "#c28c4e"
  :bear     => "#86563c"
}

// A face to stand beside some words, which should name the animal.
pub view Portrait(animal: Animal) {
  <svg class="portrait" viewBox="-52 -54 104 104" aria-hidden="true"><Face animal={animal}/></svg>
}

pub view Face(animal: Animal) {
  <g
    class="face"
    data-animal={animal.name}
    fill={fur(animal)}
    stroke-linecap="round"
    stroke-linejoin="round"
  >
    match animal {
      :mouse => <Mouse/>
      :frog => <Frog/>
      :hedgehog => <Hedgehog/>
      :hare => <Hare/>
      :duck => <Duck/>
      :otter => <Otter/>
      :fox => <Fox/>
      :badger => <Badger/>
      :tortoise => <Tortoise/>
      :boar => <Boar/>
      :elk => <Elk/>
      :bear => <Bear/>
    }
  </g>
}

// Draws the right half of a face, and then its mirror image.
view BothSides(children: view()) {
  <g>children()</g>
  <g transform="scale(-1 1)">children()</g>
}

view Eyes(apart: Int, y: Int) {
  for x in [-apart, apart] {
    <circle class="eye" cx={x} cy={y} r="4.2" fill={ink}/>
    <circle cx={x + 1} cy={y - 1} r="1.4" fill="white"/>
  }
}

view Line(d: Str, color: Literal = ink, width: F64 = 2.0) {
  <path d={d} fill="none" stroke={color} stroke-width={width}/>
}

view Mouse() {
  <BothSides>
    <circle cx="27" cy="-20" r="20"/>
    <circle cx="28" cy="-20" r="13" fill={pink}/>
  </BothSides>
  <path d="M-28 2C-28-28 28-28 28 2C28 20 10 36 0 36S-28 20-28 2Z"/>
  <BothSides><Line d="M12 24l24-4M12 28l22 5" color={cream} width={1.5}/></BothSides>
  <Eyes apart={11} y={8}/>
  <circle cy="29" r="5" fill="#e0767c"/>
}

view Frog() {
  <ellipse cy="10" rx="40" ry="26"/>
  <path d="M-33 18Q0 30 33 18Q24 36 0 36T-33 18Z" fill="#e4efb0"/>
  <BothSides>
    <circle cx="20" cy="-15" r="15"/>
    <circle cx="20" cy="-15" r="9.5" fill={cream}/>
    <circle cx="30" cy="8" r="4.5" fill={pink}/>
    <circle cx="4" cy="5" r="1.3" fill={ink}/>
  </BothSides>
  <Eyes apart={19} y={-15}/>
  <Line d="M-22 16Q0 29 22 16" width={2.5}/>
}

view Hedgehog() {
  <BothSides>
    <path d="M-1-44L8-32 19-41 22-27 36-31 33-17 46-15 38-4 48 4 37 10 43 22 30 23 26 33H-1Z"/>
    <circle cx="23" cy="-9" r="6.5" fill="#e3bd94"/>
  </BothSides>
  <path d="M0-8C10-24 29-12 28 8C27 26 10 36 0 36S-27 26-28 8C-29-12-10-24 0-8Z" fill="#f6dfba"/>
  <BothSides><circle cx="19" cy="17" r="4.5" fill={pink}/></BothSides>
  <Eyes apart={11} y={7}/>
  <ellipse cy="22" rx="5.5" ry="4.5" fill={ink}/>
}

view Hare() {
  <BothSides>
    <path d="M4-6C0-30 8-52 20-52C30-48 26-22 19-4Z"/>
    <path d="M10-12C8-28 12-43 19-45C23-40 20-24 15-12Z" fill={pink}/>
  </BothSides>
  <path d="M0-14C20-14 28 6 28 18C28 32 12 37 0 37S-28 32-28 18C-28 6-20-14 0-14Z"/>
  <rect x="-4" y="27" width="8" height="10" rx="2" fill="white"/>
  <BothSides><ellipse cx="6" cy="24" rx="8" ry="6.5" fill={cream}/></BothSides>
  <Eyes apart={13} y={9}/>
  <path d="M-5 17H5L0 23Z" fill="#d9727a"/>
}

view Duck() {
  <path d="M-6-24Q-14-36-8-40Q-2-36-1-30Q0-44 9-43Q9-32 6-24Z"/>
  <circle cy="4" r="32"/>
  <BothSides><circle cx="23" cy="10" r="5" fill={pink}/></BothSides>
  <Eyes apart={14} y={-2}/>
  <ellipse cy="22" rx="15" ry="8" fill="#d96a2b"/>
  <path d="M0 4C8 4 10 11 19 15C25 23 10 25 0 25S-25 23-19 15C-10 11-8 4 0 4Z" fill="#f59140"/>
  <BothSides><circle cx="3.5" cy="11" r="1.2" fill={ink}/></BothSides>
}

view Otter() {
  <BothSides>
    <circle cx="31" cy="-13" r="8"/>
    <circle cx="32" cy="-13" r="4" fill="#6d452d"/>
  </BothSides>
  <ellipse cy="5" rx="36" ry="30"/>
  <path d="M-34 13Q-16 4 0 6Q16 4 34 13Q28 35 0 35T-34 13Z" fill={cream}/>
  <BothSides>
    <Line d="M0 13v4q5 7 11 1"/>
    <Line d="M19 15l25-3M19 20l23 5" color="#e2cba6" width={1.6}/>
  </BothSides>
  <Eyes apart={16} y={-2}/>
  <path d="M-8 7Q0 3 8 7Q6 14 0 14T-8 7Z" fill={ink}/>
}

view Fox() {
  <BothSides>
    <path d="M6-20L33-44Q38-24 31-4Z"/>
    <path d="M16-19L30-33Q32-22 28-11Z" fill="#5a2c28"/>
  </BothSides>
  <path d="M0-24C20-24 32-10 42 10Q20 28 0 37Q-20 28-42 10C-32-10-20-24 0-24Z"/>
  <BothSides><path d="M42 10Q14 0 5 30L0 37Q20 30 42 10Z" fill={cream}/></BothSides>
  <Eyes apart={14} y={3}/>
  <ellipse cy="32" rx="6" ry="5" fill={ink}/>
}

view Badger() {
  <BothSides>
    <circle cx="26" cy="-21" r="10" fill={cream}/>
    <circle cx="26" cy="-20" r="6.5" fill="#3d3a4d"/>
  </BothSides>
  <path d="M0-27C24-27 37-10 37 6C37 22 14 37 0 37S-37 22-37 6C-37-10-24-27 0-27Z" fill={cream}/>
  <BothSides>
    <path d="M7-26Q20-25 27-17Q28 8 9 29Q4 4 7-26Z" fill="#3d3a4d"/>
    <circle cx="15" cy="2" r="5.8" fill={cream}/>
  </BothSides>
  <Eyes apart={15} y={2}/>
  <ellipse cy="29" rx="8" ry="6" fill={ink}/>
}

view Tortoise() {
  <path d="M-44 18C-44-52 44-52 44 18Z"/>
  <Line
    d="M-14-31L-9-18H9L14-31M-9-18L-22-4-38-11M9-18L22-4 38-11M-22-4V14M22-4V14"
    color="#4d6136"
    width={2.5}
  />
  <rect x="-47" y="13" width="94" height="10" rx="5" fill="#d4b968"/>
  <ellipse cy="15" rx="24" ry="22" fill="#c3d48a"/>
  <Eyes apart={11} y={11}/>
  <Line d="M-9 23Q0 30 9 23"/>
}

view Boar() {
  <path d="M-13-22L-11-38-4-31 0-44 5-31 11-38 13-22Z" fill="#5b3d4c"/>
  <BothSides>
    <path d="M14-22Q30-38 42-30Q42-14 30-6Z"/>
    <path d="M24-19Q31-28 37-26Q36-18 30-13Z" fill={pink}/>
  </BothSides>
  <ellipse cy="6" rx="35" ry="31"/>
  <BothSides><path d="M13 30Q32 30 30 6Q24 20 13 21Z" fill={cream}/></BothSides>
  <ellipse cy="20" rx="16" ry="12" fill="#eeaaa4"/>
  <BothSides><ellipse cx="6" cy="20" rx="2.6" ry="4" fill="#5b3d4c"/></BothSides>
  <Eyes apart={14} y={-1}/>
}

view Elk() {
  <BothSides>
    <Line
      d="M10-16Q16-30 32-32Q44-34 45-46M18-27Q14-38 17-46M31-32Q28-40 31-49"
      color="#e9d3a4"
      width={5.0}
    />
    <path d="M18-10Q32-22 42-13Q34 0 20 0Z"/>
  </BothSides>
  <path d="M0-21C26-21 25 2 19 16C22 44-22 44-19 16C-25 2-26-21 0-21Z"/>
  <ellipse cy="26" rx="20" ry="14" fill="#ecd0a2"/>
  <BothSides><ellipse cx="7" cy="24" rx="2.6" ry="3.4" fill={ink}/></BothSides>
  <Line d="M-6 33Q0 36 6 33" width={1.6}/>
  <Eyes apart={11} y={1}/>
}

view Bear() {
  <BothSides>
    <circle cx="27" cy="-24" r="13"/>
    <circle cx="27" cy="-24" r="7" fill="#d9a878"/>
  </BothSides>
  <ellipse cy="4" rx="38" ry="34"/>
  <ellipse cy="18" rx="17" ry="15" fill="#e9c79b"/>
  <BothSides><Line d="M0 16v5q4 5 8 1"/></BothSides>
  <ellipse cy="12" rx="7.5" ry="5.5" fill={ink}/>
  <Eyes apart={16} y={-2}/>
}
