// A game about false memories. The player watches a farce, hears it retold, and testifies.
import widgets/toasts
import ./screens/gossip { Gossip }
import ./screens/interview { Interview }
import ./screens/playbill { Playbill }
import ./screens/report { Report }
import ./screens/show { Show }
import ./session

view Page() {
  <div class="house dark">
    <header class="marquee">
      <p class="case-number">"Case no. {session.case_number}"</p>
      <div class="tools">
        if session.phase != :playbill {
          <button class="ghost small" on.click={session.open_new_case()}>"Start over"</button>
        }
      </div>
    </header>
    <main>
      match session.phase {
        :playbill => <Playbill/>
        :show => <Show/>
        :gossip => <Gossip/>
        :interview => <Interview/>
        :report => <Report/>
      }
    </main>
    <toasts.ToastList/>
  </div>
}
