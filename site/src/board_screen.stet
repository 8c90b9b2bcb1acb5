// Every instruction of the night, newest first.
import icons { Icon }
import ../../src/account
import ../../src/instructions { Notice }
import ./composer { Composer, NewInstructionButton }
import ./layout { Shell }
import ./notice { PostingCard }

view BoardScreen() at "/instructions" in Shell {
  live board = await Server.instructions.board()
  live me = await Server.account.me()
  var replacing: Notice? = none

  <title>"Instructions"</title>
  <header>
    <hgroup>
      <h1>"Instructions"</h1>
      <p>"Everything that the hall has been told, newest first."</p>
    </hgroup>
    <a class="button ghost wide-only" href="/wall">
      <Icon name={icons.presentation}/>"Wall display"
    </a>
    if @me.is_supervisor { <NewInstructionButton/> }
  </header>
  if @board.is_empty() {
    <div class="empty">
      <Icon name={icons.megaphone}/>
      <h2>"No instructions yet"</h2>
      <p>"Each one appears here as soon as the supervisor sends it."</p>
    </div>
  }
  <div class="stack">
    for posting in @board key posting.notice.number {
      <PostingCard posting={posting} class="card">
        if @me.is_supervisor {
          <button
            class="ghost small end"
            aria-label="Replace instruction {posting.notice.number}"
            on.click={@replacing = posting.notice}
          >
            <Icon name={icons.pencil}/>"Replace"
          </button>
        }
      </PostingCard>
    }
  </div>
  if @replacing is not none {
    <Composer replacing={@replacing} on.close={@replacing = none}/>
  }
}
