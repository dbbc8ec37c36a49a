// What a damaged address shows in place of a street.
import icons { Icon }
import ./art/lettering { Lettering }

pub view Roadblock(on.browse) {
  <div class="signboard roadblock">
    <h2><Lettering text="Road closed"/></h2>
    <p role="alert">"This street can't be opened."</p>
    <p>"Its address may have been cut short, so ask for it again."</p>
    <button class="tin bright" on.click={on.browse()}>
      <Icon name={icons.signpost}/>"The barber's board"
    </button>
  </div>
}
