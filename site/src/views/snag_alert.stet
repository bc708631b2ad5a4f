// Says why the queue has stopped, and offers the way out.
import ../console
import ../rules/shelf
import ../simulation/snags
import ../wording

pub view SnagAlert() {
  snag = snags.find(console.lab) else return
  releases = snag.releases(console.lab)

  <div class="alert warning row" role="alert">
    <span>{wording.of_snag(snag, console.lab)}</span>
    if snag.phone_to_plug_in(console.lab) is some(unplugged) {
      if console.lab.shelf.ports_used() < shelf.ports {
        <button class="small end" on.click={console.set_duty(unplugged, :any_batch)}>
          "Plug in {unplugged.title}"
        </button>
      } else {
        <span>"Put another phone in the drawer to free a port for {unplugged.title}."</span>
      }
    } else if releases.is_empty() {
      <span>"The others are in quarantine. Release one on the shelf, and then plug it in."</span>
    }
    for phone in releases {
      <button class="small" on.click={console.release(phone)}>"Release {phone.title}"</button>
    }
  </div>
}
