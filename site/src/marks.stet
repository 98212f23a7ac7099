// The small marks that say which language something is in, and where a notice has got to.
import icons { Icon }
import messages
import time
import ../../share/wording { Language }
import ../../src/stage { Stage }
import ./dates

table Say              | text: Literal? {
  needed_by(day: Text) | `Needed by {day}`
  needed_today         | `Needed today`
  overdue(day: Text)   | `Overdue since {day}`
}

Say is translated

// It's only a picture, so the language's name has to be beside it.
pub view LanguageMark(language: Language) {
  <span class="language-mark {language.name}" aria-hidden="true">{language.tag()}</span>
}

pub view StageMark(stage: Stage) {
  match stage {
    :into_welsh => <Direction from={:english}/>
    :into_english => <Direction from={:welsh}/>
    :reconcile => <Icon name={icons.git_merge} class="warning"/>
    :ready => <Icon name={icons.circle_check} class="success"/>
    :scheduled => <Icon name={icons.calendar_clock} class="success"/>
    :published => <Icon name={icons.globe} class="success"/>
    :ended => <Icon name={icons.calendar_x}/>
    :archived => <Icon name={icons.archive}/>
  }
}

view Direction(from: Language) {
  <span class="direction">
    <LanguageMark language={from}/>
    <Icon name={icons.arrow_right}/>
    <LanguageMark language={from.other()}/>
  </span>
}

pub view NeededBy(day: time.Date) {
  live written = dates.in_short(day)

  if day < dates.today {
    <span class="badge danger">{say(:overdue(@written))}</span>
  } else if day == dates.today {
    <span class="badge warning">{say(:needed_today)}</span>
  } else {
    <span class="badge">{say(:needed_by(@written))}</span>
  }
}
