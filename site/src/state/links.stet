// Opens the link that's in the page's address.
import router
import widgets/dialog
import ../rules/link
import ./days

pub var is_refused = false

// The clock waits while there's something to answer.
pub live is_asking = @is_refused or open.running

pub fn dismiss() { @is_refused = false }

task watch_the_address {
  restart on router.fragment()

  text = router.fragment()
  if text.is_empty() { return }

  // If the link stayed in the address, each reload would open it again.
  router.replace(safe_href(router.url.cut('#').0) else "./")
  open(text)
}

action open(text: Text) {
  restart if running

  found = link.read(text)
  @is_refused = found is none
  request = found else return
  if days.guest_at_risk(request) is some(earlier) {
    is_agreed = await dialog.confirm(
      "Replace your guest's request?",
      detail: "“{request.title}” takes the place of “{earlier.title}”, whose window and stars are lost.",
      accept: "Replace it",
      decline: "Keep it",
      is_destructive: true,
    )
    if not is_agreed { return }
  }

  days.welcome(request)
}
