// A tour brochure whose wording stays true when its days are added, dropped or reordered.
import widgets/shortcuts
import widgets/toasts
import widgets/tooltips
import ./page/bar { Bar }
import ./page/cover { Cover }
import ./page/day { DayEntry }
import ./page/editor
import ./page/guide { Guide }
import ./page/hotel_list { HotelList }
import ./page/rail { Rail }
import ./page/session

type Command = undo | redo

const commands: List<shortcuts.Command<Command>> = [
  shortcuts.Command { id: Command.undo, label: "Undo", keys: "mod+z" },
  shortcuts.Command { id: Command.redo, label: "Redo", keys: "mod+shift+z" },
]

view Page() {
  var listener = shortcuts.Listener()

  fn press(key: KeyEvent) {
    command = @listener.press(key, commands) else return
    match command {
      :undo => session.undo()
      :redo => session.redo()
    }
  }

  <div on.keydown={press(event)}>
    <Bar/>
    <div class="desk">
      <Rail/>
      <main class="brochure">
        if session.is_unreadable {
          <p class="alert warning" role="alert">
            "The tour that was saved in this browser couldn’t be read, so this is the sample."
          </p>
        }
        <div class="spread"><Cover/><Guide/></div>
        if session.proofs.is_empty() { <div class="spread"><NoDays/></div> }
        for proof in session.proofs key proof.day.id { <DayEntry proof={proof}/> }
        <div class="spread"><HotelList/></div>
      </main>
    </div>
    <toasts.ToastList/>
    <tooltips.Tooltips/>
  </div>
}

view NoDays() {
  <div class="sheet no-days">
    <p>
      "This tour has no days yet. Give it a title and a starting town with Edit, above, and then write its first day."
    </p>
    <button class="primary" on.click={editor.open_new_day()}>"Write day 1"</button>
  </div>
}
