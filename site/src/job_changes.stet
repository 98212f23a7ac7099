// Tells a translator what has been edited since they opened a job.
import messages
import ../../share/wording { Language, Versions, Wording }
import ../../src/detail { Detail }
import ./marks { LanguageMark }
import ./wording_views { WordingChanges }

table Say | text: Literal? {
  heading | `The wording has changed since you opened this job`
  advice  | `Your typing is still here. Read what's new before you confirm.`
  read    | `I've read the changes`
}

Say is translated

pub view ChangedSinceOpened(notice: Detail, opened: Versions, on.read) {
  <div class="changed" role="alert">
    <div><strong>{say(:heading)}</strong><p>{say(:advice)}</p></div>
    for language in Language.all key language {
      version = opened.of(language)
      if version != notice.versions.of(language) and notice.texts.wording(language) is some(now) {
        <div class="change">
          <LanguageMark language={language}/>
          <WordingChanges
            language={language}
            before={wording_at(notice, language, version)}
            after={now}
          />
        </div>
      }
    }
    <button type="button" on.click={on.read()}>{say(:read)}</button>
  </div>
}

// Returns none for version 0, when that language hadn't been written, and for a version that's
// older than the history's newest page. The whole text is then shown as new.
fn wording_at(notice: Detail, language: Language, version: Int) -> Wording? {
  changes = notice.history.items.flat_map(item => copy item.changes)
  changes.first_where(change => change.language == language and change.version == version)?.after
}
