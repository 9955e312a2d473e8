// The first screen.
import ../../src/account
import ./shell { Shell }

view HomeScreen() at "/" in Shell {
  live me = await Server.account.me()

  <main class="flow"><h1>"Hello, {@me.name}"</h1></main>
}
