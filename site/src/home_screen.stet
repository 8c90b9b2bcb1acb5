// The first screen, which depends on who is looking.
import icons { Icon }
import ../../src/account
import ./layout { Shell }

view HomeScreen() at "/" in Shell {
  live me = await Server.account.me()

  if @me.leads is some(number) { <h1>"Table {number}"</h1> } else { <WaitingRoom/> }
}

view WaitingRoom() {
  <div class="empty">
    <Icon name={icons.armchair}/>
    <h1>"You don't have a table yet"</h1>
    <p>"Ask the supervisor to give you one. This screen will change as soon as they do."</p>
  </div>
}
