import browser
import icons { Icon }
import widgets/dialog
import widgets/toasts
import ./double_press
import ./layout
import ./state
import ./views/budget { Budget, Deployments }
import ./views/editor { Editor }
import ./views/entry
import ./views/limit { LimitControl }
import ./views/pools { Pools }
import ./views/rules { Rules }
import ./views/sending { LinkOffer, Sending }
import ./views/shortfall { ShortfallPanel }
import ./views/steps { Steps, StepsButton }
import ./views/vessels { Vessels }

view Page() {
  live has_services = not state.current.services.is_empty()

  <div
    class="page light"
    style.--one-column-width="{layout.one_column.width}rem"
    style.--one-column-padding="{layout.one_column.padding}rem"
    style.--two-columns-width="{layout.two_columns.width}rem"
    style.--two-columns-padding="{layout.two_columns.padding}rem"
    style.--between-columns="{layout.between_columns}rem"
    on.mount={double_press.guard()}
  >
    <header>
      <h1><Icon name={icons.waves}/>"Waterline"</h1>
      <div class="history">
        <button class="large" disabled={not state.can_undo} on.click={state.undo()}>
          <Icon name={icons.undo_2}/>"Undo"
        </button>
        <button
          class="large"
          aria-label="Redo"
          disabled={not state.can_redo}
          on.click={state.redo()}
        >
          <Icon name={icons.redo_2}/>
        </button>
      </div>
      <p>"Fair database pool sizes, with room to redeploy."</p>
    </header>
    <main on.mount={entry.watch_presses(element)}>
      <div class="overview">
        <LimitControl/>
        match state.results.sharing {
          _ if not @has_services => {}
          :short(shortfall) => <ShortfallPanel shortfall={shortfall}/>
          :shared(allocation) => {
            <Vessels allocation={allocation}/>
            <Budget allocation={allocation}/>
          }
        }
      </div>
      <div class="details">
        <StepsButton/>
        <Pools/>
        if @has_services {
          <Steps/>
          if state.results.sharing is :shared(allocation) { <Deployments allocation={allocation}/> }
          <Sending/>
        }
        <Rules/>
      </div>
    </main>
    <Editor/>
    <LinkOffer/>
    <dialog.ConfirmDialog/>
    <toasts.ToastList/>
  </div>
}
