// The results: a card for each service, with its pool size and the reason for it.
import icons { Icon }
import extra/sortable { Sortable }
import widgets/dialog
import ../allocation { Allocation }
import ../service { Service }
import ../share { Share }
import ../state
import ../wording
import ./editor

action clear() {
  skip if running

  if await dialog.confirm("Remove every service?", accept: "Remove all", is_destructive: true) {
    state.clear_services()
  }
}

pub view Pools() {
  <section class="pools">
    <div class="heading">
      <h2>"Pool sizes"</h2>
      if state.current.services.is_empty() {
        <button class="link" on.click={state.load_sample()}>"Load the sample"</button>
      } else {
        <button class="link" on.click={clear()}>"Clear all"</button>
      }
    </div>
    if not state.results.shares().is_empty() { <p class="assumes">{wording.room_assumes}</p> }
    <Sortable
      items={state.current.services}
      id={service => service.id}
      name={service => "{service.name}"}
      label="Services"
      by_handle_only
      on.move={state.move_service(value)}
    >
      view row(service) { <Pool service={service}/> }
    </Sortable>
    if state.current.services.is_empty() {
      <p>"No services yet. Add each one that connects to this database."</p>
    }
    <button class="large add" on.click={editor.open_new()}>
      <Icon name={icons.plus}/>"Add a service"
    </button>
  </section>
}

view Pool(service: Service) {
  <article class="pool">
    <header>
      <h3>{service.name}</h3>
      <button class="large" aria-label="Adjust {service.name}" on.click={editor.open(service.id)}>
        "Adjust"
      </button>
    </header>
    <small class="asked">
      "{wording.instances(service.instances)} · needs {service.minimum.with_commas()} · "
      "would like {service.wanted.with_commas()}"
    </small>
    <small class="today">
      "Runs today: "
      <b>
        if service.today is some(size) { "{size.with_commas()} per instance" } else { "blank" }
      </b>
    </small>
    <Result id={service.id}/>
  </article>
}

pub view Result(id: Int) {
  match state.results.sharing {
    :short(shortfall) => <p class="no-size">
      "No pool size: the limit is {wording.connections(shortfall.missing)} short."
    </p>
    :shared(allocation) => {
      share = allocation.shares.first_where(it => it.service.id == id) else return
      <PoolSize allocation={allocation} share={share}/>
    }
  }
}

view PoolSize(allocation: Allocation, share: Share) {
  <div class="result" class.met={not share.is_hungry()}>
    <p class="size" class.long={share.per_instance > 999}>
      <strong>{share.per_instance}</strong> " per instance"
    </p>
    <div class="facts">
      <b class="verdict">{wording.verdict(allocation.cap(share))}</b>
      <span class="total">"{wording.connections(share.total())} in all"</span>
      if share.is_hungry() {
        <span class="outlook">{wording.outlook(state.current.services, share)}</span>
      }
    </div>
    <p class="reason">{wording.explanation(allocation, share)}</p>
    <p class="room">{wording.room(allocation, share)}</p>
  </div>
}
