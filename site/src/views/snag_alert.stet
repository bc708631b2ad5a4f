// Says why the queue has stopped, and offers the way out.
import ../console
import ../rules/shelf
import ../simulation/snags
import ../wording

pub view SnagAlert() {
  snag = snags.find(console.lab) else return
  spare = snag.remedy(console.lab)

  <div class="alert warning row" role="alert">
    <span>{wording.of_snag(snag)}</span>
    if console.lab.shelf.ports_used() < shelf.ports {
      <button class="small end" on.click={console.assign(spare, :any_batch)}>
        "Plug in {spare.title}"
      </button>
    } else {
      <span>"Put another phone in the drawer to free a port for {spare.title}."</span>
    }
  </div>
}
