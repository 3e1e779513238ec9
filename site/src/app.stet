// A street newspaper's weekly board, which shares its pitches among its vendors.
import widgets/tooltips
import ./board/board { Board }
import ./desk
import ./wording

view Page() {
  <div class="page">
    <header class="masthead">
      <h1>"Vendor " <em>"Pitch"</em> " Week"</h1>
      <p class="dateline">{wording.week_of(desk.office.monday)}</p>
    </header>
    <main><Board/></main>
    <tooltips.Tooltips/>
  </div>
}
