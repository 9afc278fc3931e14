import ./displays { Display }
import ./measures { Touch }
import ./poses { sketched }
import ./review { sloucher, waving_sitter }

const tea = Display.tea.roles()

expect write(tea, []) == "A daring study of furniture."

test "a figure is captioned by the pose that its role needs" {
  expect write(tea, [waving_sitter()])
    == "Margot, the hostess, sits beautifully on the chair. "
      + "We regret that the late guest could not attend."
}

test "spares and absentees are all accounted for" {
  expect write(tea, [sketched(:lounging), sloucher(name: :hugo)])
    == "Margot lounges on the chaise without a care. Hugo is modern art. "
      + "We regret that the hostess and the late guest could not attend."
}

test "the friend who's named is the one leaned on, and not one who's trodden on" {
  var leaner = sketched(:leaning, name: :odette)
  leaner.touches.insert(0, Touch {
    part: :near_foot,
    owner: :figure(1, :head),
    is_beneath: true,
    is_at_seat_level: false,
  })

  window = [sketched(:sitting, name: :felix), sketched(:fainted), leaner]
  expect sentence(leaner, none, window) == "Odette leans fondly on Felix."
}
