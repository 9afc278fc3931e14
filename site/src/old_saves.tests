// What older versions of the page saved and sent. Players still have these, so never change one, or
// make it again with today's code.
import json
import ./rules/figure { Figure }

// The page saved this before it saved any window.
pub const old_progress = `{"best_stars":{"tea":2},"struck":["bowing"]}`

// The page saved this before furniture could be arranged, after a throw by the head to 360,440.
pub const old_sunday = `{"window":{"figures":[{"position":{"x":384.74517369240243,`
  + `"y":443.99252293145923},"tilt":6.8232868576882995,"facing":"left","posture":{"bends":[0,`
  + `-11.12106882708123,0.465585120059113,-12.313111057988719,30.516214413085148,`
  + `43.48894891077099,-18.10327239374207,33.91464906830033,49.168883298201635,80.39180890799385,`
  + `57.84184743546151,17.638998833147525,79.51149258678403,53.03433045346079,`
  + `11.197376214133277]}}],"ticks_left":10800,"has_begun":true,"is_open":false},"tab":"old"}`

// The page saved this before figures had names of their own.
pub const nameless_sunday = ""
  + `{"window":{"figures":[{"position":{"x":384.74517369240243,"y":443.99252293145923},"tilt":6`
  + `.8232868576882995,"facing":"left","posture":{"bends":[0,-11.12106882708123,0.4655851200591`
  + `13,-12.313111057988719,30.516214413085148,43.48894891077099,-18.10327239374207,33.91464906`
  + `830033,49.168883298201635,80.39180890799385,57.84184743546151,17.638998833147525,79.511492`
  + `58678403,53.03433045346079,11.197376214133277]}},{"position":{"x":587.5397100731526,"y":30`
  + `1.55764643400016},"tilt":-57.21099987737421,"facing":"right","posture":{"bends":[0,-22.745`
  + `565866552774,-29.387359642423572,-16.751656958690273,15.648849221935086,-23.07928506042174`
  + `,-16.751227668556215,8.31843579011946,-18.39483632283787,75.06369186983547,61.875740459428`
  + `52,-1.2155633763307212,73.04421084448809,71.45871473795704,-12.81693359620269]}},{"positio`
  + `n":{"x":787.4209964899726,"y":327.0291825111437},"tilt":205.3928957768527,"facing":"left",`
  + `"posture":{"bends":[0,-15.346932110833313,7.2904292921660785,-0.6725997427849048,31.065397`
  + `602882392,0.06364214221451366,-39.499698254827585,44.232653113015864,16.990783103319078,53`
  + `.90831002777041,55.30543484116543,46.22358400560949,49.037475889995115,45.12372570370185,4`
  + `2.71727144900351]}}],"ticks_left":10800,"has_begun":true,"is_open":false},"tab":"old","fur`
  + `niture":[{"kind":"chair","x":370},{"kind":"bath","x":590},{"kind":"moon","x":620},{"kind":`
  + `"ladder","x":810}]}`

// The page saved this, with three stars, when kneeling on the chair passed for sitting.
pub const kneeling_monday = ""
  + `{"window":{"figures":[{"position":{"x":629.6149322293159,"y":404.16356904128395},"tilt":51`
  + `.210235511972336,"facing":"right","posture":{"bends":[0,-22.21102500407677,27.540833228000`
  + `75,4.141073395857119,34.47739804475543,-20.910835348817354,-2.0895920048762657,35.55889142`
  + `907586,-7.980753921366772,61.87633079699304,119.89592832312057,-25,41.132334011555955,74.5`
  + `4517553315227,10.161069226794057]}},{"position":{"x":422.7505439051619,"y":489.18688475377`
  + `51},"tilt":79.22609047421298,"facing":"left","posture":{"bends":[0,-14.340341505151311,3.5`
  + `74579912714563,104.69488144457142,11.294492952328797,-25.139423265946558,-17.2814419652395`
  + `73,43.63958490017164,-20.057849296942027,71.31712379829298,45.272758542783436,6.9915675394`
  + `42629,76.10986421314074,58.03527073699376,11.888545970969773]}}],"names":["margot","hugo"]`
  + `,"ticks_left":8450,"has_begun":true,"is_open":true},"tab":"old"}`

// This was sent before links had names in them.
pub const old_link = ""
  + "request=hGwtrDxixDXeTkEgU3VuZGF5IFNjZW5logQ8Aj12H9tF3eJg4ViCxfYnQIHA3PEPAAAAAAAAAADgnT5Xqc"
  + "4pwGLoF_ultSpA2AVAJGqbKcAGYFCRLUdAQGaadIAvED1AE8WYHv5kOMBTQppf8p1BQG48BagWCUpA-FQ246FwUkDG"
  + "GJysXrJQQDvXFlp_sD1AEHpwLKFwUkBs_sSlAGpJQOX-YP6-ajlAwDr-gout-LLivd7kTD2rg0DiCtuur6a_e0DiOW"
  + "Rvb_YaTkCBwNzxDwAAAAAAAAAAtFmOmxFMLMCG4bnEHBMqQIxt_xYZGllAXWSXs2X3F0BC-FzUWKw9wK1tdY6gbzzA"
  + "T1gMNjGWQ0DmXYvFBPUfQEOrJEXemFFATmZvjppcQUC9WLURncUSwN8Tcv5tt1JAB35CsubUR0CUs5sG91cpQMA6_o"
  + "KLrfiy4rlK0lXIL35A4hDcSubyl35AogNsLeROY6dIY291bnRlc3PgwEMOSWNoYXVmZmV1cuDABq6iAlA7i63APsEZ"
  + "bALAo9IZAgM"

// This was sent when kneeling on the chair passed for sitting.
pub const kneelers_link = ""
  + "request=hWwtrDxql2LENd5FS25lZXOhBDwCPXYf20Xd4oMwTP_omklAgcDc8Q8AAAAAAAAAAOMlE7wFNjbAdNriC3"
  + "SKO0D_KlaLdZAQQBCzDmEbPUFAFzZjgSzpNMC_aVcDfLcAwKDyHMGJx0FAs8aGwUrsH8AHyIibK_BOQDvXv-NW-V1A"
  + "AAAAAAAAOcAC5CVS8JBEQPpd6yfkolJA6fFqqndSJEDABlWCi634suJYsZZh66yDQOI-L5L6nUJ5QGHANL6hA2wt5E"
  + "5jp0RhdW504MBDDqECUDuLrcA-wRlsAg"

// How the page saved one figure in the window of `old_link`, before figures had names of their own.
pub fn nameless_guest_window(thrown: Figure) -> Text {
  json.fill(
    `{"window":{"figures":[?],"ticks_left":5400,"has_begun":true,"is_open":false},"tab":"old","link":?}`,
    thrown,
    old_link,
  )
}
