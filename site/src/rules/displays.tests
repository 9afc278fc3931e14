fn request(display: Display) -> Text { display.roles().map(it => it.wish()).join(", ") }

// The recorded throws would still win if a role stopped asking for its piece of furniture.
test request {
  :tea         => "sitting, waving"
  :friends     => "sitting on the chair, leaning on a friend, waving"
  :decorating  => "sitting on the ladder, lounging, fainting"
  :proposal    => "sitting on the moon, kneeling, fainting"
  :spa         => "lounging in the bath, draped on the chaise, high-kicking, waving"
  :circus      => "lounging on the moon, upside down, sitting on a friend, crawling, waving"
  :after_hours => ""
}
