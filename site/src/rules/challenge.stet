// A request that a player has made from Sunday's window, which it carries as its answer.
import unicode
import ./arrangement { Arrangement }
import ./casting
import ./displays { Role }
import ./measures { Placed }
import ./names { Name }
import ./poses { Pose, judge }
import ./review
import ./room { Furniture }
import ./round { Round }
import ./scene { Scene }

pub const most_roles = 5
pub const longest_title = 40
pub const longest_role = 24

pub type Challenge {
  pub readonly title: Text,
  pub readonly roles: List<Role>,
  pub readonly furniture: Arrangement,
  // The maker's window. Each role was made from the figure with the same number.
  pub readonly answer: List<Placed>,
}
  claim 1 <= @roles.size <= 5 and @answer.size == @roles.size
  claim is_well_titled(@title, @roles)
  claim every i, role in @roles { can_ask(role.pose, role.on, @answer[i]) }
  claim every placed in @answer { not poses.recognize(placed).is_empty() }
  // The answer keeps the rules of a thrown window, in this furniture.
  claim round.all_belong(Scene.sunday(@furniture), @answer)
  claim round.has_no_namesakes(@answer)

// What keeps a window from being made into a request.
pub type Hitch = landing(Name) | no_figure | too_many | no_pose(List<Name>)

pub fn hitch(sunday: Round) -> Hitch? {
  claim (result is none)
    == (sunday.phase is not :thrown(_)
      and 1 <= sunday.window.size <= 5
      and every placed in sunday.window { not poses.recognize(placed).is_empty() })

  if sunday.landing() is some(name) { return :landing(name) }
  if sunday.window.is_empty() { return :no_figure }
  if sunday.window.size > most_roles { return :too_many }

  var in_the_way = List<Name>()
  for placed in sunday.window {
    if poses.recognize(placed).is_empty() { in_the_way.push(placed.name) }
  }

  if in_the_way.is_empty() { none } else { :no_pose(in_the_way) }
}

// A role takes a pose that its figure is in. Three poses may also name the piece that it's on.
pub fn can_ask(pose: Pose, on: Furniture?, placed: Placed) -> Bool {
  (on is none or pose is :sitting | :lounging | :draped)
    and judge(pose.conditions(placed, on: on), placed) is :met
}

// Each role that this figure could be made into, with no title yet.
pub fn choices(placed: Placed) -> List<Role> {
  claim every role: Role {
    result.has(role) == (role.title == "" and can_ask(role.pose, role.on, placed))
  }

  Pose.all.flat_map(pose => variations(pose)).filter(it => can_ask(it.pose, it.on, placed))
}

fn variations(pose: Pose) -> List<Role> {
  claim every role: Role { result.has(role) == (role.title == "" and role.pose == pose) }

  var roles = Furniture.all.map(kind => Role { title: "", pose, on: kind })
  roles.insert(0, Role { title: "", pose })
  roles
}

// A character is what a reader sees as one. A letter can be heaped with marks without end, so 64
// bytes count as one too, which keeps any link short enough for a browser. No language needs as
// many.
fn is_title(text: Str, longest: Int) -> Bool {
  text.size.ceil_div(64) <= longest
    and 1 <= unicode.grapheme_count(text) <= longest
    and unicode.trim(text) == text
}

spec fn is_well_titled(title: Str, roles: [Role]) -> Bool {
  is_title(title, 40) and every i, role in roles {
    is_title(role.title, 24) and every earlier in roles[..i] {
      unicode.name_key(earlier.title) != unicode.name_key(role.title)
    }
  }
}

pub type Fault = bad_title | bad_role(number: Int) | alike(earlier: Int, later: Int)

// The first thing that's wrong with the titles, whose outer spaces have been taken off.
pub fn fault(title: Str, roles: [Role]) -> Fault? {
  claim (result is none) == is_well_titled(title, roles)

  if not is_title(title, longest_title) { return :bad_title }
  for number, role in roles {
    if not is_title(role.title, longest_role) { return :bad_role(number) }
    key = unicode.name_key(role.title)
    if roles[..number].find_where(it => unicode.name_key(it.title) == key) is some(earlier) {
      return :alike(earlier, number)
    }
  }

  none
}

// Gives none if the window, a title or a role breaks a rule.
pub fn Challenge.of(sunday: Round, title: Str, roles: [Role]) -> Challenge? {
  claim (result is not none)
    == (sunday.scene.is_free_play()
      and hitch(sunday) is none
      and is_well_titled(title, roles)
      and roles.size == sunday.window.size
      and every i, role in roles { can_ask(role.pose, role.on, sunday.window[i]) })
  claim if result is some(made) {
    made.title == title
      and identical(made.roles, roles)
      and identical(made.furniture, sunday.scene.furniture())
      and identical(made.answer, sunday.window)
  }

  if not sunday.scene.is_free_play() or hitch(sunday) is not none { return none }
  if fault(title, roles) is not none or roles.size != sunday.window.size { return none }
  for i, role in roles {
    if not can_ask(role.pose, role.on, sunday.window[i]) { return none }
  }

  Challenge { title, roles, furniture: sunday.scene.furniture(), answer: sunday.window }
}

// Who plays each role in the maker's window.
pub fn Challenge.players(self) -> List<Int?> { List.filled_by(@roles.size, number => some(number)) }

// Nobody is dared to do what can't be done.
pub proof fn answer_earns_three_stars(it: Challenge) {
  spec filled = casting.filled(review.cast(it.roles, it.answer))
  claim review.stars(filled, it.roles.size, it.answer.size) == 3

  prove review.could_play(it.players(), it.roles, it.answer)
}
