// The board, which has every notice that's waiting for a translator, an editor or its time.
import icons { Icon }
import messages
import ../../share/wording { Language }
import ../../src/board { Card }
import ../../src/stage { Stage }
import ./dates { When }
import ./layout { StaffLayout }
import ./marks { NeededBy, StageMark }
import ./names
import ./set_times { SetTimes }

table Say              | text: Literal? {
  title                | `Board`
  waiting(count: Int)  | `{count, plural, =0 {Nothing is waiting.} one {# notice is waiting.} other {# notices are waiting.}}`
  draft                | `Draft a notice`
  only_mine            | `Only mine`
  reconcile            | `To reconcile`
  into_welsh           | `Into Welsh`
  into_english         | `Into English`
  no_double_edits      | `Nothing has been edited on both sides.`
  no_jobs              | `Nothing to translate.`
  nothing_ready        | `Agreed pairs wait here for an editor.`
  nothing_scheduled    | `Nothing is set to go up.`
  revision             | `Revision`
  taken_by(name: Text) | `With {name}`
}

Say is translated

const lanes: List<Stage> = [:reconcile, :into_welsh, :into_english, :ready, :scheduled]

view BoardScreen(edit mine: Bool = false) at "/board" in StaffLayout {
  live cards = await Server.board.open_work()
  live shown = @cards.filter(card => card.is_mine or not @mine)

  <title>{say(:title)}</title>
  <header>
    <hgroup><h1>{say(:title)}</h1><p>{say(:waiting(@shown.size))}</p></hgroup>
    <label><input type="checkbox" role="switch" checked={edit @mine}/> {say(:only_mine)}</label>
    <a class="button primary" href="/draft"><Icon name={icons.plus}/>{say(:draft)}</a>
  </header>
  <div class="lanes">
    for stage in lanes key stage {
      <Lane stage={stage} cards={@shown.filter(it => it.stage == stage)}/>
    }
  </div>
}

view Lane(stage: Stage, cards: List<Card>) {
  (heading, if_empty) = match stage {
    :reconcile => (say(:reconcile), say(:no_double_edits))
    :into_welsh => (say(:into_welsh), say(:no_jobs))
    :into_english => (say(:into_english), say(:no_jobs))
    :scheduled => (names.stage(stage), say(:nothing_scheduled))
    else => (names.stage(stage), say(:nothing_ready))
  }

  <section class="lane {stage.name}" class.has-work={not cards.is_empty()} aria-label={heading}>
    <header>
      <StageMark stage={stage}/>
      <h2>{heading}</h2>
      <span class="count">"{cards.size}"</span>
    </header>
    if cards.is_empty() { <p class="muted">{if_empty}</p> }
    <ul>
      for card in cards { <NoticeCard card={card}/> }
    </ul>
  </section>
}

view NoticeCard(card: Card) {
  // A job's card leads with the language that has the newer wording.
  live first = if card.stage is :into_welsh { Language.english } else { Language.welsh }

  <li class="card">
    <small class="muted">{names.topic(card.topic)}</small>
    <h3><a href="/board/{card.id}" lang={@first.tag()}>{title_in(card, @first) else ""}</a></h3>
    if title_in(card, @first.other()) is some(title) {
      <p class="muted" lang={@first.other().tag()}>{title}</p>
    }
    <div class="badges">
      if card.stage is :reconcile {
        <span class="badge warning">{names.stage(card.stage)}</span>
      }
      if card.needed_by is some(day) { <NeededBy day={day}/> }
      if card.is_public {
        <span class="badge"><Icon name={icons.globe}/>{say(:revision)}</span>
      }
      if card.taken_by is some(name) { <span class="badge primary">{say(:taken_by(name))}</span> }
    </div>
    <SetTimes times={card.times} is_cancelled={card.is_cancelled}/>
    <footer>
      <div>{names.activity(card.latest.event, card.latest.name)}</div>
      <When at={card.latest.at}/>
    </footer>
  </li>
}

fn title_in(card: Card, language: Language) -> Text? {
  if language is :welsh { card.welsh_title } else { card.english_title }
}
