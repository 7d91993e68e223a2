// A tour brochure whose wording stays true when its days are added, dropped or reordered.
import widgets/tooltips
import ./page/cover { Cover }
import ./page/day { DayEntry }
import ./page/rail { Rail }
import ./page/session

view Page() {
  <div class="desk">
    <Rail/>
    <main class="brochure">
      <div class="spread"><Cover/></div>
      for proof in session.proofs key proof.day.id { <DayEntry proof={proof}/> }
    </main>
    <tooltips.Tooltips/>
  </div>
}
