// The card that's put in the finished window. It has a sentence for each figure, made from its real
// pose and contacts, and an apology for any role that's empty.
import ./conditions { Condition }
import ./displays { Role }
import ./measures { Placed }
import ./poses { Pose }
import ./remarks { and_list }
import ./review { Stars }

pub fn write(roles: [Role], window: [Placed]) -> Text {
  write_cast(roles, window, review.cast(roles, window))
}

// `players` has the number of the figure that plays each role.
pub fn write_cast(roles: [Role], window: [Placed], players: [Int?]) -> Text {
  if window.is_empty() { return "A daring study of furniture." }

  var sentences = List<Text>(), absent = List<Text>()
  for number, placed in window {
    role = players.find(some(number)).map(i => roles[i])
    sentences.push(sentence(placed, role, window))
  }

  for i, role in roles {
    if players[i] is none { absent.push("the {role.title}") }
  }

  if not absent.is_empty() {
    sentences.push("We regret that {and_list(absent)} could not attend.")
  }

  sentences.join(" ")
}

fn sentence(placed: Placed, played: Role?, window: [Placed]) -> Text {
  name = placed.name.label
  if played is some(role) {
    other = partner(role.conditions(placed), placed, window)
    return "{name}, the {role.title}, {deed(role.pose, other)}."
  }

  pose = poses.recognize(placed).first() else return "{name} is modern art."
  "{name} {deed(pose, partner(pose.conditions(placed), placed, window))}."
}

// The friend or the furniture that a pose was struck with, as "Hugo" or "in the bath".
fn partner(wanted: [Condition], placed: Placed, window: [Placed]) -> Text {
  for condition in wanted {
    match condition.contact(placed)?.owner {
      some(:figure(number, _)) => return window[number].name.label
      some(:prop(piece)) => return piece.kind.place
      else => continue
    }
  }

  ""
}

fn deed(pose: Pose, other: Str) -> Text {
  match pose {
    :headstand => "shows this season's shoes at eye level"
    :lap => "has found a seat, and it is {other}"
    :waving => "waves bravely at the passers-by"
    :leaning => "leans fondly on {other}"
    :kicking => "proves how well our trousers stretch"
    :kneeling => "kneels, and has a question to ask"
    :bowing => "takes a deep bow"
    :sitting => "sits beautifully {other}"
    :lounging => "lounges {other} without a care"
    :draped => "lies draped {other} like a good coat"
    :fainted => "has fainted at our low prices"
    :picnicking => "prefers the floor, thank you"
    :crawling => "is looking for an earring"
    :face_down => "inspects the carpet very closely"
  }
}

pub table verdict(stars: Stars) -> Str {
  3    => "Perfect. I don't want to know how you did it."
  2    => "Just what I asked for. Lose the spares, and it's three stars."
  1    => "Well, some of that is what I asked for."
  else => "My office, please."
}
