// A link that gives a friend the same show, the same gossip and the same questions.
import browser
import icons { Icon }
import widgets/toasts
import ../session

pub view Invitation() {
  // The link is only shown if the browser won't copy it.
  var uncopied_link: Text? = none

  action copy_link() {
    skip if running

    link = "{window.origin}{window.location.pathname}?case={session.case.number}&show={session.case.bill.name}"
    if await Clipboard.write(link) {
      toasts.show("Link copied. Don’t tell them about Mrs. Prattle.", kind: :success)
    } else {
      @uncopied_link = link
    }
  }

  <button class="big" on.click={copy_link()}>
    <Icon name={icons.link}/>"Try this case on a friend"
  </button>
  if @uncopied_link is some(link) {
    <label style.flex-basis="100%">
      "Copy this link, and send it to them" <input readonly autofocus value={link}/>
    </label>
  }
}
