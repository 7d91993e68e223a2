// Getting the brochure out of the page, and another tour into it.
import browser
import icons { Icon }
import json
import locale
import uploads
import widgets/dialog
import widgets/menus
import widgets/toasts
import ../english/passage { Passage }
import ../english/plain_text
import ../english/reopening { read_tour }
import ../rules/calendar { Departure }
import ../rules/hotels { overnight_stops }
import ../rules/tour { Tour }
import ../sample { sample_tour }
import ./editor
import ./edits
import ./session

pub view TourMenu() {
  var is_choosing = false

  <menus.Menu class="primary">
    view label() { "Tour" <Icon name={icons.chevron_down}/> }
    <menus.MenuItem
      disabled={session.proofs.all(proof => proof.rewrite_count() == 0)}
      on.click={edits.accept_rewrites(none)}
    >
      <Icon name={icons.check_check}/>"Accept all rewrites"
    </menus.MenuItem>
    <menus.MenuItem on.click={copy_text()}>
      <Icon name={icons.clipboard}/>"Copy as text"
    </menus.MenuItem>
    <menus.MenuItem disabled={overnight_stops(session.tour.days) == 0} on.click={copy_hotel_list()}>
      <Icon name={icons.bed_double}/>"Copy hotel list"
    </menus.MenuItem>
    <menus.MenuItem on.click={print()}><Icon name={icons.printer}/>"Print"</menus.MenuItem>
    <menus.MenuItem on.click={download()}>
      <Icon name={icons.download}/>"Save to a file"
    </menus.MenuItem>
    <menus.MenuItem on.click={@is_choosing = true}>
      <Icon name={icons.folder_open}/>"Open or start another…"
    </menus.MenuItem>
  </menus.Menu>
  if @is_choosing { <Chooser on.close={@is_choosing = false}/> }
}

action copy_text() {
  skip if running

  flags = session.proofs.sum(proof => proof.flag_count())
  due = session.proofs.sum(proof => proof.due.size)
  var marks = List<Text>()
  if flags > 0 {
    marks.push("{flags.with_noun("flag", "flags")} marked [CHECK]")
  }

  if due > 0 { marks.push("{due} to reread marked [REREAD]") }
  await copy_out(plain_text.brochure(session.tour), marks: marks)
}

// A second press is never skipped, since the route may have changed while the browser was busy.
action copy_hotel_list() {
  restart if running

  // Copying neither changes the tour nor adds a step to undo.
  claim session.change never called and session.finish_typing never called
  claim never uses Storage

  await copy_out(plain_text.hotel_list(session.tour))
}

// `marks` says what's marked in the text, if anything is.
fn copy_out(text: Str, marks: [Text] = []) {
  if not await Clipboard.write(text) {
    toasts.show("This browser wouldn’t copy it.", kind: :error)
  } else if not marks.is_empty() {
    toasts.show("Copied, with {marks.join(" and ")}.", kind: :warning)
  } else {
    toasts.show("Copied.", kind: :success)
  }
}

fn print() {
  editor.close()
  Window.print()
}

fn download() {
  session.finish_typing()
  name = Passage("{session.tour.heading()} {session.tour.departs.year}").tokens
    .map(token => token.word)
    .join("-")
  Files.download(File([json.encode(session.tour)], "{name}.json"))
}

view Chooser(on.close) {
  var problem: Text? = none

  fn switch_to(tour: Tour) {
    editor.close()
    session.change(it => it = tour)
    on.close()
  }

  fn start_blank() {
    today = locale.local_date(Clock.now()).map(date => Departure.of(date) else session.tour.departs)
    switch_to(Tour("", "", today else session.tour.departs))
  }

  action open_file(files: List<File>) {
    restart if running

    text = await Files.read_text(files.first() else return)
    if read_tour(text else "") is some(tour) {
      switch_to(tour)
    } else {
      @problem = "That file isn’t a tour that was saved from this page."
    }
  }

  <dialog.Dialog aria-labelledby="chooser-title" on.close={on.close()}>
    <div class="stack">
      <h2 id="chooser-title">"Open or start another tour"</h2>
      <p>
        "This browser keeps one tour at a time, so the new one replaces “{session.tour.heading()}”. "
        <button class="link" on.click={download()}>"Save it to a file first"</button>
      </p>
      <uploads.DropZone class="empty" on.files={open_file(value)}>
        <p>"Drop a saved tour here, or"</p>
        <uploads.FileButton
          accept=".json,application/json"
          multiple={false}
          on.files={open_file(value)}
        >
          "Choose a file"
        </uploads.FileButton>
      </uploads.DropZone>
      if @problem is some(message) { <p class="alert danger" role="alert">{message}</p> }
      <div class="row">
        <button on.click={start_blank()}>"Start a blank tour"</button>
        <button on.click={switch_to(sample_tour())}>"Open the sample"</button>
        <button class="ghost end" on.click={on.close()}>"Cancel"</button>
      </div>
    </div>
  </dialog.Dialog>
}
