import ../old_saves { old_link }
import ./challenge { butler, duchess, tea_for_two }
import ./hold { Across }
import ./room { Furniture }
import ./scene { Scene }
import ./throwing { Throw, toss }

pub fn tea_link(title: Str = "Tea for Two") -> Text {
  write(Challenge.of(tea_for_two(), title, [duchess, butler]) else panic("it was refused"))
}

// A well-formed link that carries something else.
pub fn forged(text: Str, change: fn(edit Letter)) -> Text {
  var contents = unseal(text) else panic("that's no link")
  change(edit contents)
  seal(contents)
}

// No Posture can hold such a bend, so this changes the bytes.
fn with_knee_at(text: Str, degrees: F64) -> Text {
  contents = unseal(text) else panic("that's no link")
  var real = List<u8>(), wanted = List<u8>()
  real.put_le64(contents.figures[0].posture.bend(:near_shin).bits())
  wanted.put_le64(degrees.bits())
  prefix + codec.base64_url(bytes.encode(contents).replace(real, wanted))
}

// The link to Tea for Two, spoiled in five ways: cut short, with a role that its figure doesn't
// play, with a figure in the air, with a knee past its limit, and with furniture that overlaps.
pub fn spoiled(text: Str) -> List<Text> {
  [
    text.first_bytes((text.size + prefix.size) / 2),
    forged(text, it => it.roles[1].pose = :kneeling),
    forged(text, it => it.figures[0].position.y -= 100.0),
    with_knee_at(text, 170.0),
    forged(text, it => it.furniture[1].x = 700),
  ]
}

test "a link comes back as it was made, in any language" {
  title = each("Tea for Two", "<b>Thé & 茶</b> 100%", "שעת  תה 🫖")
  expect read(tea_link(title)) is some(back)
    and back.title == title
    and back.roles == [duchess, butler]
    and back.furniture == Arrangement.usual(:tea)
    and back.answer == tea_for_two().window
}

test "an older link's figures are named in order, and it leads to that request alone" {
  request = read(old_link) else panic("it was refused")
  expect request.answer.map(it => it.name) == [:margot, :hugo]
  expect leads_to(old_link, request) and leads_to(write(request), request)

  renamed = forged(old_link, it => it.names = [Name.odette, :margot])
  expect read(renamed)?.answer.map(it => it.name) == [Name.odette, :margot]
  for other in [renamed, tea_link(), "request="] { expect not leads_to(other, request) }
}

test "a link that's cut short anywhere, or has something added, is refused" {
  text = tea_link()
  for size in 0..text.size { expect read(text.first_bytes(size)) is none }
  for extra in [".", "A", "AAAA"] { expect read(text + extra) is none }
}

test "a well-formed link that breaks a rule is refused" {
  text = tea_link()
  expect read(forged(text, it => it.furniture[1].x = 780)) is not none
  expect unseal(with_knee_at(text, 145.0))?.figures[0].posture.bend(:near_shin) == 145.0

  for broken in spoiled(text) + [
    with_knee_at(text, F64.nan()),
    forged(text, it => it.figures[1].position.y = F64.nan()),
    forged(text, it => it.figures[1].tilt = F64.infinity()),
    forged(text, it => it.furniture.push(Prop { kind: :chair, x: 260 })),
    forged(text, it => it.furniture[1].x = Int.max_value()),
    forged(text, it => _ = it.furniture.remove(0)),
    forged(text, it => it.roles.truncate(1)),
    forged(text, it => it = Letter { ..it, figures: it.figures[..1], names: none }),
    forged(text, it => it = Letter { ..it, roles: [], figures: [], names: none }),
    forged(text, it => it.names = [Name.hugo, :hugo]),
    forged(text, it => it.names = [Name.hugo]),
    forged(text, it => it.roles[1].title = "DUCHESS"),
    forged(text, it => it.roles[1].on = :chair),
    forged(text, it => it.title = "x".repeat(41)),
    forged(text, it => it.title = " "),
  ] {
    expect read(broken) is none
  }
}

test "the longest English link leaves 300 characters for the site's address" {
  role = Role { title: "w".repeat(24), pose: :lounging, on: :chaise }
  longest = Letter {
    title: "w".repeat(40),
    roles: List.filled(5, role),
    furniture: Furniture.all.map(kind => Prop { kind, x: 800 }),
    figures: List.filled(5, tea_for_two().window[0].figure),
    names: Name.all[..5],
  }

  expect seal(longest).size < 1700
}

test "whatever is arranged and thrown, and whichever poses are chosen, the link opens" (
  pieces: [(Furniture, Across); 4],
  throws: [(Throw<Across>, u8); 3],
) {
  set_time_limit(240s)
  var furniture = Arrangement.usual(:tea)
  for (kind, x) in pieces {
    _ = furniture.add(kind)
    _ = furniture.slide(arrangement.within_glass(kind, x))
  }

  var sunday = Round.fresh(Scene.sunday(furniture)), roles = List<Role>()
  for (it, choice) in throws {
    toss(edit sunday, it.grip, it.facing, F64(it.x), F64(it.y))
    offered = challenge.choices(sunday.window.get(roles.size) else continue)
    if offered.is_empty() {
      sunday.take_back()
    } else {
      roles.push(Role { ..offered[Int(choice) % offered.size], title: "role {roles.size}" })
    }
  }

  if roles.is_empty() { return }
  made = Challenge.of(sunday, "Anything", roles) else panic("it was refused")
  expect read(write(made)) == made
}
