// Shows a painted street's address, to copy or open.
import browser
import icons { Icon }
import router
import ./notice { Notice }
import ./venue { StreetId }

pub view Share(id: StreetId, on.close) {
  var whole = "{window.origin}{router.url.cut('?').0}{id.address()}"
  var report = ""

  action copy_address() {
    skip if running

    is_copied = await Clipboard.write(@whole)
    @report = if is_copied { "Copied." } else { "This browser wouldn't copy it. Copy it by hand." }
  }

  <Notice title="Send it to a friend" on.close={on.close()}>
    <label>
      "This address holds the whole street."
      <textarea aria-label="Address" readonly value={@whole}></textarea>
    </label>
    <div class="ways">
      <button class="tin bright" autofocus on.click={copy_address()}>
        <Icon name={icons.link}/>"Copy"
      </button>
      <a class="button tin" href={id.address()}>"Open"<Icon name={icons.arrow_right}/></a>
      <span role="status">{@report}</span>
    </div>
  </Notice>
}
