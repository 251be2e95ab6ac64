import widgets/dialog
import widgets/tabs
import widgets/toasts
import ./departures
import ./own_board
import ./shop
import ./views/board_screen { BoardScreen }
import ./views/clock { ClockBar }
import ./views/customers { CustomersScreen }
import ./views/logbook { LogScreen }
import ./views/orders { OrdersScreen }
import ./views/unsaved_warning { UnsavedWarning }
import ./views/varieties { VarietiesScreen }

// A backup never replaces her board without asking.
claim before own_board.replace(_) { dialog.confirm returned true }

// Nor does an order ship, since that has no Undo.
claim before departures.ship_order(_) { dialog.confirm returned true }

table Screen | label: Str {
  board      | "Board"
  orders     | "Orders"
  customers  | "Customers"
  varieties  | "Varieties"
  log        | "Log"
}

var screen = Screen.board

view Page() {
  <div class="page">
    <header class="masthead">
      <h1><img src="/icon.svg" alt=""/>"Flower Freshness Board"</h1>
      <tabs.Tabs
        id="screens"
        aria-label="Screens"
        items={Screen.all}
        selected={@screen}
        on.select={@screen = value}
      >
        view label(tab) { {tab.label} }
      </tabs.Tabs>
      <ClockBar/>
    </header>
    <main>
      <UnsavedWarning/>
      if shop.save_state == :unreadable {
        <p class="alert danger">
          "Your saved board couldn’t be read. Any change writes over it, so save a backup first. That file may be mended, and opened again."
        </p>
      }
      <tabs.Panel id="screens" class="screen">
        match @screen {
          :board => <BoardScreen/>
          :orders => <OrdersScreen/>
          :customers => <CustomersScreen/>
          :varieties => <VarietiesScreen/>
          :log => <LogScreen/>
        }
      </tabs.Panel>
    </main>
    <dialog.ConfirmDialog/>
    <toasts.ToastList/>
  </div>
}
