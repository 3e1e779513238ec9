// A street newspaper's weekly board, which shares its pitches among its vendors.
import widgets/dialog
import widgets/tabs
import widgets/toasts
import widgets/tooltips
import ./board/add_dialog { AddDialog }
import ./board/block_dialog { BlockDialog }
import ./board/board { Board }
import ./close_week { CloseWeekButton }
import ./desk
import ./office_menu { OfficeMenu, OfficeNotice }
import ./rules/wording
import ./screens/cards { Cards }
import ./screens/issue_panel { IssueStatus }
import ./screens/setup { Setup }
import ./screens/shares { Shares }
import ./screens/turns { Turns }
import ./undo_buttons { UndoButtons }

// Closed weeks are forgotten, and an issued week is unfixed or left unclosed, only after a yes.
claim before desk.go_to_week(_) { dialog.confirm returned true }
claim before desk.settle_afresh() { dialog.confirm returned true }
claim before desk.replace_office(_) { dialog.confirm returned true }

table Screen | label: Str {
  board      | "Board"
  turns      | "Turns"
  shares     | "Shares"
  cards      | "Cards"
  setup      | "Setup"
}

var screen = Screen.board

view Page() {
  <div class="page" on.keydown={undo_buttons.hear(event)}>
    <header class="masthead" class.screen-only={@screen == :cards}>
      <h1>"Vendor " <em>"Pitch"</em> " Week"</h1>
      <div>
        <p class="dateline">{wording.week_of(desk.office.monday)}</p>
        <p class="hint wide-only">"A street paper's selling spots, shared out in turns"</p>
      </div>
      <div class="row screen-only issue-status" role="status"><IssueStatus/></div>
      <div class="actions screen-only">
        <UndoButtons/>
        <CloseWeekButton/>
        <OfficeMenu/>
      </div>
    </header>
    <nav class="screen-only">
      <tabs.Tabs
        id="screens"
        aria-label="Screens"
        items={Screen.all}
        selected={@screen}
        on.select={@screen = value}
      >
        view label(choice) { {choice.label} }
      </tabs.Tabs>
      <OfficeNotice/>
    </nav>
    <main>
      <tabs.Panel id="screens">
        match @screen {
          :board
            if desk.office.vendors.is_empty() or desk.office.pitches.is_empty() => <EmptyBoard/>
          :board => <Board/>
          :turns => <Turns/>
          :shares => <Shares/>
          :cards => <Cards/>
          :setup => <Setup/>
        }

        // Like AddDialog below, this has to outlast the board.
        <BlockDialog/>
      </tabs.Panel>
    </main>
    // An empty office has no board, and this form has to be there to notice that.
    <AddDialog/>
    <dialog.ConfirmDialog/>
    <toasts.ToastList/>
    <tooltips.Tooltips/>
  </div>
}

view EmptyBoard() {
  <div class="sheet empty">
    <h2>"An empty board"</h2>
    <p>"It takes at least one pitch and one vendor to draw any hours."</p>
    <button class="primary" on.click={@screen = :setup}>"Add pitches and vendors"</button>
  </div>
}
