import widgets/toasts
import ./views/clock { ClockBar }
import ./views/board_screen { BoardScreen }
import ./shop

view Page() {
  <div class="page">
    <header class="masthead">
      <h1><img src="/icon.svg" alt=""/>"Flower Freshness Board"</h1>
      <ClockBar/>
    </header>
    <main class="screen">
      if shop.is_unreadable {
        <p class="alert danger">
          "Your saved board couldn’t be read. Any change starts a new one."
        </p>
      }
      <BoardScreen/>
    </main>
    <toasts.ToastList/>
  </div>
}
