// A street newspaper's weekly board, which shares its pitches among its vendors.
import widgets/tabs
import widgets/toasts
import widgets/tooltips
import ./board/board { Board }
import ./close_week { CloseWeekButton }
import ./desk
import ./screens/cards { Cards }
import ./screens/rounds { Rounds }
import ./screens/setup { Setup }
import ./screens/shares { Shares }
import ./undo_buttons { UndoButtons }
import ./wording

table Screen | label: Str {
  board      | "Board"
  turns      | "Turns"
  shares     | "Shares"
  cards      | "Cards"
  setup      | "Setup"
}

var screen = Screen.board

view Page() {
  <div class="page" on.keydown={undo_buttons.hear(event)}>
    <header class="masthead" class.screen-only={@screen == :cards}>
      <h1>"Vendor " <em>"Pitch"</em> " Week"</h1>
      <p class="dateline">{wording.week_of(desk.office.monday)}</p>
      <div class="actions screen-only">
        <UndoButtons/>
        <CloseWeekButton/>
      </div>
    </header>
    <tabs.Tabs
      id="screens"
      class="screen-only"
      aria-label="Screens"
      items={Screen.all}
      selected={@screen}
      on.select={@screen = value}
    >
      view label(choice) { {choice.label} }
    </tabs.Tabs>
    <main>
      <tabs.Panel id="screens">
        match @screen {
          :board => <Board/>
          :turns => <Rounds/>
          :shares => <Shares/>
          :cards => <Cards/>
          :setup => <Setup/>
        }
      </tabs.Panel>
    </main>
    <toasts.ToastList/>
    <tooltips.Tooltips/>
  </div>
}
