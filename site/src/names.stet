// What things are called in the reader's language, where several screens need the same words.
import messages
import ../../share/topics { Topic }
import ../../share/wording { Language }
import ../../src/history { Event }
import ../../src/roles { Role }
import ../../src/stage { Stage }

table Say                       | text: Literal? {
  app                           | `Both Languages Together`
  welsh                         | `Welsh`
  english                       | `English`

  council                       | `Council business`
  roads                         | `Roads and transport`
  waste                         | `Bins and recycling`
  planning                      | `Planning`
  schools                       | `Schools`
  leisure                       | `Libraries and leisure`
  care                          | `Health and care`
  housing                       | `Housing`

  reconcile                     | `Edited on both sides`
  into_welsh                    | `English → Welsh`
  into_english                  | `Welsh → English`
  ready                         | `Ready to publish`
  scheduled                     | `Scheduled`
  published                     | `Published`
  ended                         | `Ended`
  archived                      | `Archived`

  officer                       | `Officer`
  translator                    | `Translator`
  editor                        | `Editor`
  admin                         | `Admin`

  drafted(name: Text)           | `{name} drafted it`
  copied(name: Text)            | `{name} copied it from another notice`
  edited(name: Text)            | `{name} edited it`
  confirmed(name: Text)         | `{name} confirmed that both agree`
  reconciled(name: Text)        | `{name} reconciled the two`
  commented(name: Text)         | `{name} commented`
  details_changed(name: Text)   | `{name} changed its topic or date`
  job_taken(name: Text)         | `{name} took the job`
  job_given_back(name: Text)    | `{name} gave the job back`
  published_by(name: Text)      | `{name} published it`
  taken_down(name: Text)        | `{name} took it down`
  archived_by(name: Text)       | `{name} archived it`
  restored(name: Text)          | `{name} restored it`
  scheduled_by(name: Text)      | `{name} scheduled it`
  cancelled_by(name: Text)      | `{name} cancelled its schedule`
  down_time_changed(name: Text) | `{name} changed its time to come down`
  missed(name: Text)            | `It didn't go up as {name} had scheduled, since both its times had passed`
}

Say is translated

pub fn app() -> Text { say(:app) }

pub table language(language: Language) -> Text {
  :welsh   => say(:welsh)
  :english => say(:english)
}

pub table topic(topic: Topic) -> Text {
  :council  => say(:council)
  :roads    => say(:roads)
  :waste    => say(:waste)
  :planning => say(:planning)
  :schools  => say(:schools)
  :leisure  => say(:leisure)
  :care     => say(:care)
  :housing  => say(:housing)
}

pub table stage(stage: Stage) -> Text {
  :reconcile    => say(:reconcile)
  :into_welsh   => say(:into_welsh)
  :into_english => say(:into_english)
  :ready        => say(:ready)
  :scheduled    => say(:scheduled)
  :published    => say(:published)
  :ended        => say(:ended)
  :archived     => say(:archived)
}

pub table role(role: Role) -> Text {
  :officer    => say(:officer)
  :translator => say(:translator)
  :editor     => say(:editor)
  :admin      => say(:admin)
}

pub fn activity(event: Event, name: Str) -> Text {
  say(match event {
    :drafted => :drafted(name)
    :copied => :copied(name)
    :edited => :edited(name)
    :confirmed => :confirmed(name)
    :reconciled => :reconciled(name)
    :commented => :commented(name)
    :details_changed => :details_changed(name)
    :job_taken => :job_taken(name)
    :job_given_back => :job_given_back(name)
    :published => :published_by(name)
    :taken_down => :taken_down(name)
    :archived => :archived_by(name)
    :restored => :restored(name)
    :scheduled => :scheduled_by(name)
    :schedule_cancelled => :cancelled_by(name)
    :down_time_changed => :down_time_changed(name)
    :missed => :missed(name)
  })
}
