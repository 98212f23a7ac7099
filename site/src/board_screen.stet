// The board, which has every notice that's waiting for someone.
import ../../src/board
import ./layout { Layout }

view BoardScreen() at "/" in Layout {
  live cards = await Server.board.open_work()

  <button on.click={Server.sign_out("/")}>"Sign out"</button>
  <ul class="list">
    for card in @cards { <li>{card.title}</li> }
  </ul>
}
