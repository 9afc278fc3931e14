// What a round is played in, and for.
import ./arrangement { Arrangement }
import ./challenge { Challenge }
import ./displays { Display, Role }
import ./room { Prop }

pub type Scene = weekly(Display, Arrangement) | guest(Challenge)

pub fn Scene.usual(display: Display) -> Scene { :weekly(display, Arrangement.usual(display)) }
pub fn Scene.sunday(furniture: Arrangement) -> Scene { :weekly(:after_hours, furniture) }

pub fn Scene.furniture(self) -> read Arrangement {
  match self {
    :weekly(_, furniture) => furniture
    :guest(request) => request.furniture
  }
}

pub fn Scene.props(self) -> List<Prop> { @furniture().props }

pub fn Scene.roles(self) -> List<Role> {
  match self {
    :weekly(display, _) => display.roles()
    :guest(request) => request.roles
  }
}

pub fn Scene.title(self) -> Text {
  match self {
    :weekly(display, _) => display.title
    :guest(request) => request.title
  }
}

pub fn Scene.memo(self) -> Str {
  match self {
    :weekly(display, _) => displays.memo(display)
    :guest(_) => "I've done it myself, so I know that it can be done. Your turn."
  }
}

pub fn Scene.is_free_play(self) -> Bool { self is :weekly(display, _) and display.is_free_play() }

// A guest's request was staged against Sunday's wall.
pub fn Scene.backdrop(self) -> Display {
  if self is :weekly(display, _) { display } else { :after_hours }
}

// Each has a button, and keeps a window.
pub type Day = weekly(Display) | guest

pub fn Scene.day(self) -> Day {
  if self is :weekly(display, _) { :weekly(display) } else { :guest }
}

pub const days: List<Day> = Display.all.map(display => Day.weekly(display)) + [Day.guest]

// What it's saved under.
pub fn Day.id(self) -> Literal {
  if self is :weekly(display) { display.name } else { "guest" }
}

pub fn Day.label(self) -> Str {
  if self is :weekly(display) { display.day } else { "Guest" }
}
