// The first screen, which depends on who is looking.
import icons { Icon }
import ../../src/home
import ./hall_overview { HallOverview }
import ./layout { Shell }
import ./table_screen { TableSheet }

view HomeScreen() at "/" in Shell {
  live screen = await Server.home.screen()

  match @screen {
    :whole_hall(overview) => <HallOverview overview={overview}/>

    // The key drops whatever was typed for one table if its leader is moved to another.
    :own_table(sheet) => <TableSheet sheet={sheet} key={sheet.number}/>
    :waiting => <WaitingRoom/>
  }
}

view WaitingRoom() {
  <div class="empty">
    <Icon name={icons.armchair}/>
    <h1>"You don't have a table yet"</h1>
    <p>"Ask the supervisor to give you one. This screen will change as soon as they do."</p>
  </div>
}
