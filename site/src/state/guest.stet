// The friend's request that was opened last. Its stars are kept with it, and so go when it does.
import json { Json }
import storage
import ../rules/challenge { Challenge }
import ../rules/link
import ../rules/review { Stars }

data Guest { link: Text = "", best_stars: Stars = 0 }
Guest is Json

live saved = storage.slot("guest", Guest {})

// Checking a link takes a while, and needn't be done again for each new star.
live saved_link = @saved.value.link
pub live request = link.read(@saved_link)
pub live best_stars = @saved.value.best_stars

// Another tab may have saved a change that this one hasn't heard of yet.
pub fn read_again() { @saved.read_again() }

pub fn replace(next: Challenge) { @saved.set(Guest { link: link.write(next) }) }

pub fn keep_best(played: Challenge, stars: Stars) {
  if stars <= @best_stars { return }
  @saved.change(it => if link.leads_to(it.link, played) {
    it.best_stars = max(it.best_stars, stars)
  })
}
