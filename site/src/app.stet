// Ranks a violin maker's spruce by the weight of the top that each billet would make.
import icons { Icon }
import widgets/dialog
import widgets/tabs
import widgets/toasts
import widgets/tooltips
import ./bench
import ./rules/readings { plain }
import ./views/backups { BackupBar }
import ./views/billet_form { BilletDialog, add_billet }
import ./views/billet_sheet { BilletSheet }
import ./views/favorite { FavoriteCard, FavoriteDialog }
import ./views/files { FileBar }
import ./views/instrument_form { InstrumentDialog }
import ./views/instrument_switch { InstrumentSwitch }
import ./views/method { Method }
import ./views/overview { Overview }
import ./views/request_panel { RequestPanel }
import ./views/results { Results }
import ./views/shelves { ShelfNotice, ShelfSwitch, UnsavedNotice }
import ./views/stock_table { StockTable }

// No billet is freed until she has said yes.
claim before bench.put_back(_, _) { dialog.confirm returned true }
claim before bench.set_aside(_, _, former) { former is none or dialog.confirm returned true }
claim before bench.delete_instrument(_, _, _) { dialog.confirm returned true }
claim before bench.restore(_, _) { dialog.confirm returned true }
claim before bench.reset_made_up() { dialog.confirm returned true }

table Screen  | label: Str {
  shortlist   | "Shortlist"
  instruments | "Instruments"
  stock       | "Stock"
  method      | "How it works"
}

view Page() {
  <UnsavedNotice/>
  <div class="page">
    <header class="masthead">
      <hgroup>
        <h1>"Violin Wood Shortlist"</h1>
        <p>"Which spruce makes the lightest top that's as stiff as your favorite's?"</p>
      </hgroup>
      <ShelfSwitch/>
      <button class="primary" on.click={add_billet()}><Icon name={icons.plus}/>"Add billet"</button>
    </header>
    <Controls/>
    <Screens/>
    <BilletSheet/>
    <BilletDialog/>
    <FavoriteDialog/>
    <InstrumentDialog/>
    <dialog.ConfirmDialog/>
    <toasts.ToastList/>
    <tooltips.Tooltips/>
  </div>
}

// On a phone these are folded behind a button, so that the shortlist is on the first screen.
view Controls() {
  var is_unfolded = false

  live outline = bench.request.outline

  <aside aria-label="What you're making">
    <InstrumentSwitch/>
    <button class="fold" aria-expanded={@is_unfolded} on.click={@is_unfolded = not @is_unfolded}>
      <Icon name={icons.sliders_horizontal}/>
      "Match {bench.favorite_name} · {plain(@outline.length)} × {plain(@outline.width)} mm · {bench.request.years.with_noun("year", "years")}"
    </button>
    <div class="controls" class.folded={not @is_unfolded}>
      <FavoriteCard/>
      <RequestPanel key={bench.shelf}/>
    </div>
  </aside>
}

view Screens() {
  var screen = Screen.shortlist

  <main>
    <div class="above">
      <tabs.Tabs
        id="screens"
        aria-label="Screens"
        items={Screen.all}
        selected={@screen}
        on.select={@screen = value}
      >
        view label(choice) { {choice.label} }
      </tabs.Tabs>
      <ShelfNotice/>
    </div>
    <tabs.Panel id="screens" class="screen" key={bench.shelf}>
      match @screen {
        :shortlist => <Results/>
        :instruments => <Overview/>
        :stock => <section class="panel"><StockTable/><FileBar/><BackupBar/></section>
        :method => <Method/>
      }
    </tabs.Panel>
  </main>
}
