// The sheet in which one service is adjusted. It grows upward from the bottom of the screen, with
// the controls last, so they stay under the thumb while the sentences above them change length.
import widgets/dialog
import widgets/toasts
import ../names { made_plain }
import ../plan { Plan, Setting }
import ../service { Service, max_count, max_name_length }
import ../share { Share }
import ../state
import ../wording { Moved }
import ./entry { EntryField }
import ./pools { Result }
import ./stepper { Stepper }

// A run of changes in the sheet, with no others among them.
type Run { shares_before: List<Share>, plan_after: Plan }

var open_id: Int? = none
var last_run: Run? = none

// The sheet only answers for its own changes, so one from elsewhere starts the count again.
live shares_before = match @last_run {
  some(run) if run.plan_after == state.current => run.shares_before
  else => state.results.shares()
}

pub fn open(id: Int) {
  @last_run = none
  @open_id = id
}

pub fn open_new() {
  state.catch_up()
  before = state.results.shares()
  @open_id = state.add_service()
  @last_run = Run { shares_before: before, plan_after: state.current }
}

fn adjust(id: Int, setting: Setting) {
  state.catch_up()
  before = copy @shares_before
  state.adjust(id, setting)
  @last_run = Run { shares_before: before, plan_after: state.current }
}

// Some phones leave the focus in a field when a button is tapped, and a field that's removed with
// the focus never reports its entry. So the focus is moved out first.
action close() {
  skip if running

  Window.focus("done")
  await next_draw()
  @open_id = none
}

fn remove(service: Service) {
  @open_id = none
  state.remove_service(service.id)
  toasts.show("Removed {service.name}. Undo brings it back.")
}

// Another tab can remove the service that's open, and its id may later go to a new one.
task close_when_removed {
  run while @open_id is some(id) and state.current.find(id) is none

  @open_id = none
}

pub view Editor() {
  if @open_id is some(id) and state.current.find(id) is some(service) {
    <dialog.Sheet
      side={:bottom}
      class="editor"
      aria-label="Adjusting {service.name}"
      on.close={close()}
    >
      <div class="parts">
        <NameField key={id} service={service}/>
        <div aria-live="polite"><Result id={id}/></div>
        <Effect others={wording.effect_on_others(id, @shares_before, state.results.shares())}/>
        <div class="controls">
          <Numbers service={service}/>
          <footer>
            <button class="large remove" on.click={remove(service)}>"Remove"</button>
            <button id="done" class="large primary" autofocus on.click={close()}>"Done"</button>
          </footer>
        </div>
      </div>
    </dialog.Sheet>
  }
}

// The count shows that there's more to scroll to, if the controls cover some of the list.
view Effect(others: [Moved]) {
  if others.is_empty() { return }

  <div class="effect">
    <p>"This also moves {others.size.with_noun("service")}:"</p>
    <ul>
      for moved in others {
        <li><span>{moved.name}</span> " " <span class="sizes">{moved.sizes}</span></li>
      }
    </ul>
  </div>
}

view NameField(service: Service) {
  var shown = "{service.name}"

  fn rename(text: Str) {
    state.catch_up()
    name = made_plain(text) else {
      toasts.show("A name needs 1 to {max_name_length} characters.", kind: :error)
      return
    }

    if state.current.owner_of(name) is some(owner) and owner != service.id {
      toasts.show("Another service is already called {name}.", kind: :error)
    } else {
      @shown = "{name}"
      adjust(service.id, :name(name))
    }
  }

  <EntryField
    class="name"
    aria-label="Name"
    maxlength={max_name_length}
    saved={service.name}
    shown={edit @shown}
    on.enter={rename(value)}
  />
}

view Numbers(service: Service) {
  <div class="numbers">
    <Stepper
      label="Instances"
      hint="Running at once"
      number={service.instances}
      least={1}
      most={max_count}
      on.change={adjust(service.id, :instances(value))}
    />
    <Stepper
      label="Needs at least"
      hint="Per instance"
      number={service.minimum}
      least={1}
      most={max_count}
      on.change={adjust(service.id, :minimum(value))}
    />
    <Stepper
      label="Would like"
      hint="Per instance"
      number={service.wanted}
      least={service.minimum}
      most={max_count}
      on.change={adjust(service.id, :wanted(value))}
    />
    <Stepper
      label="Runs today"
      hint="Per instance"
      number={service.today}
      least={0}
      most={max_count}
      is_optional
      on.change={adjust(service.id, :today(value))}
      on.clear={adjust(service.id, :today(none))}
    />
  </div>
}
