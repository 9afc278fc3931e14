// The week's windows: what's in each, and what the manager asks for.
import ./conditions { Condition }
import ./measures { Placed }
import ./poses { Pose }
import ./room { Furniture, Prop }

pub table Display | day: Str    | title: Str {
  tea             | "Monday"    | "Afternoon Tea"
  friends         | "Tuesday"   | "Old Friends"
  decorating      | "Wednesday" | "Do It Yourself"
  proposal        | "Thursday"  | "The Proposal"
  spa             | "Friday"    | "A Day at the Spa"
  circus          | "Saturday"  | "The Grand Circus"
  after_hours     | "Sunday"    | "Dresser's Choice"
}

pub table memo(display: Display) -> Str {
  :tea         => "Something calm and tasteful, please. And do carry them in this time."
  :friends     => "Warmth. Affection. People who'd buy each other cardigans."
  :decorating  => "Show how safe and easy it is to paint your own ceiling."
  :proposal    => "We have four hundred rings to shift. I want passers-by in tears."
  :spa         => "Total serenity. I keep hearing thuds from down there."
  :circus      => "I know about the throwing. Sales are up. Give me everything."
  :after_hours => "I'm not coming in. Do as you like, and open when you're ready."
}

pub data Role { key title: Text, pose: Pose, on: Furniture? = none }

pub fn Role.conditions(self, placed: Placed) -> List<Condition> {
  @pose.conditions(placed, on: @on)
}

// What the role has to be doing, such as "sitting on the moon".
pub fn Role.wish(self) -> Text {
  if @on is some(kind) { "{@pose.label} {kind.place}" } else { @pose.label }
}

fn role(title: Str, pose: Pose, on: Furniture? = none) -> Role { Role { title, pose, on } }

pub fn Display.roles(self) -> List<Role> {
  match self {
    :tea => [role("hostess", :sitting), role("late guest", :waving)]
    :friends => [
      role("good listener", :sitting, on: :chair),
      role("old flame", :leaning),
      role("gooseberry", :waving),
    ]
    :decorating => [
      role("painter", :sitting, on: :ladder),
      role("foreman", :lounging),
      role("previous painter", :fainted),
    ]
    :proposal => [
      role("beloved", :sitting, on: :moon),
      role("suitor", :kneeling),
      role("mother", :fainted),
    ]
    :spa => [
      role("bather", :lounging, on: :bath),
      role("massage client", :draped, on: :chaise),
      role("aerobics teacher", :kicking),
      role("lifeguard", :waving),
    ]
    :circus => [
      role("aerialist", :lounging, on: :moon),
      role("acrobat", :headstand),
      role("clown", :lap),
      role("lion", :crawling),
      role("ringmaster", :waving),
    ]
    :after_hours => []
  }
}

fn prop(kind: Furniture, x: Int) -> Prop { Prop { kind, x } }

pub fn Display.props(self) -> List<Prop> {
  match self {
    :tea => [prop(:chair, 620), prop(:tea_table, 770)]
    :friends => [prop(:chair, 660), prop(:plinth, 810)]
    :decorating => [prop(:chaise, 540), prop(:ladder, 790)]
    :proposal => [prop(:plinth, 590), prop(:moon, 740)]
    :spa => [prop(:bath, 520), prop(:chaise, 755)]
    :circus => [prop(:chair, 440), prop(:moon, 600), prop(:ladder, 800)]
    :after_hours => [prop(:chair, 370), prop(:bath, 590), prop(:moon, 620), prop(:ladder, 810)]
  }
}

// With nothing asked for, there's no hurry either.
pub fn Display.is_free_play(self) -> Bool { self == :after_hours }
