// A street newspaper's weekly board, which shares its pitches among its vendors.
import widgets/toasts
import widgets/tooltips
import ./board/board { Board }
import ./desk
import ./undo_buttons { UndoButtons }
import ./wording

view Page() {
  <div class="page" on.keydown={undo_buttons.hear(event)}>
    <header class="masthead">
      <h1>"Vendor " <em>"Pitch"</em> " Week"</h1>
      <p class="dateline">{wording.week_of(desk.office.monday)}</p>
      <div class="actions">
        <UndoButtons/>
      </div>
    </header>
    <main><Board/></main>
    <toasts.ToastList/>
    <tooltips.Tooltips/>
  </div>
}
