// One notice: both its languages, what it's waiting for, and its history.
import calls { Seen }
import drafts
import icons { Icon }
import messages
import router
import widgets/tabs
import widgets/toasts
import ../../share/wording { Language, Pair, Wording }
import ../../src/account
import ../../src/detail { Detail }
import ../../src/drafting { Original }
import ./editor_buttons { EditorButtons, can_be_published }
import ./figures { FigureCheck }
import ./history_list { HistoryList }
import ./layout { StaffLayout }
import ./names
import ./notice_editors { DetailsEditor, WordingEditor, draft_name }
import ./notice_header { NoticeHeader, StageBanner }
import ./time_controls { TimeControls, TimeForm, has_half_typed_time, keep_for_return }
import ./translator_buttons { TranslatorButtons }
import ./wording_views { Pane, WordingChanges, WordingText }

table Say                       | text: Literal? {
  versions                      | `Versions`
  latest                        | `Latest wording`
  agreed                        | `Last agreed`
  public                        | `On the public page`
  public_topic(topic: Text)     | `Topic: {topic}`
  details                       | `Topic and date`
  make_copy                     | `Copy`
  copied                        | `A copy has been made.`
  copied_but_typing             | `A copy has been made, and is on the board. This is still the original, since you were typing.`
  change                        | `Edit`
  change_in(language: Language) | `{language, select, welsh {Edit the Welsh} other {Edit the English}}`
  not_written                   | `Not written yet.`
  first_draft                   | `Not agreed yet`
  since_agreed                  | `Changes since the last agreement`
  since_published               | `Changes since it was published`
  as_agreed                     | `As last agreed`
}

Say is translated

type Version = latest | agreed | public

view NoticeScreen(id: Text) at "/board/{id}" in StaffLayout {
  live notice = await Server.detail.get(id)
  live me = await Server.account.me()
  live versions = versions_of(@notice)
  var is_changing_details = false
  var time_form: TimeForm? = none
  var chosen = Version.latest
  live shown = if @versions.has(@chosen) { @chosen } else { Version.latest }
  var is_editing_welsh = drafts.exists(draft_name(:welsh))
  var is_editing_english = drafts.exists(draft_name(:english))
  live is_pair_showing = @shown is :latest and not @is_editing_welsh and not @is_editing_english

  // Otherwise it would take over the screen when it came back.
  task forget_a_tab_that_has_gone {
    restart on @shown

    @chosen = @shown
  }

  // The copy's screen looks much like the original's, so a toast says that the press worked. This
  // screen is left only if all that's being typed will be here on return.
  fn open_copy(copy_id: Str) {
    if @is_changing_details or (@time_form is not none and has_half_typed_time()) {
      toasts.show(say(:copied_but_typing), kind: :success, duration: 10s)
      return
    }

    if @time_form is some(kind) { keep_for_return(@notice, kind) }
    toasts.show(say(:copied), kind: :success)
    router.push("/board/{copy_id}")
  }

  <NoticeHeader notice={@notice}>
    if @notice.stage is not :archived {
      <button class="ghost" on.click={@is_changing_details = true}>
        <Icon name={icons.tag}/>{say(:details)}
      </button>
    }
    <CopyButton notice={@notice} on.copied={open_copy(value)}/>
  </NoticeHeader>
  if @is_changing_details {
    <DetailsEditor notice={@notice} on.close={@is_changing_details = false}/>
  }
  <StageBanner notice={@notice}>
    view footer() {
      if @me.duties.has(:publish) {
        <TimeControls notice={@notice} is_pair_showing={@is_pair_showing} open={edit @time_form}/>
      }
    }

    if @me.duties.has(:publish) {
      <EditorButtons
        notice={@notice}
        is_pair_showing={@is_pair_showing}
        is_choosing_time={@time_form is not none}
      />
    }
    if @me.duties.has(:translate) { <TranslatorButtons notice={@notice} my_id={@me.id}/> }
  </StageBanner>
  if can_be_published(@notice) and @notice.agreed is some(pair) {
    <FigureCheck welsh={pair.welsh.text()} english={pair.english.text()}/>
  }
  <tabs.Tabs
    id="versions"
    aria-label={say(:versions)}
    items={@versions}
    selected={@shown}
    on.select={@chosen = value}
  >
    view label(version) { {label_of(version)} }
  </tabs.Tabs>
  <tabs.Panel id="versions">
    // It's only hidden, so that an editor in it stays open.
    <div class="panes" hidden={@shown is not :latest}>
      <LatestPane notice={@notice} me={@me} language={:welsh} is_editing={edit @is_editing_welsh}/>
      <LatestPane
        notice={@notice}
        me={@me}
        language={:english}
        is_editing={edit @is_editing_english}
      />
    </div>
    if @shown is :agreed and @notice.agreed is some(pair) { <PairPanes pair={pair}/> }
    if @shown is :public and @notice.published_topic is some(topic) {
      <p class="public-topic">{say(:public_topic(names.topic(topic)))}</p>
    }
    if @shown is :public and @notice.published is some(pair) { <PairPanes pair={pair}/> }
  </tabs.Panel>
  <HistoryList id={id} newest={@notice.history}/>
}

view CopyButton(notice: Detail, on.copied: Text) {
  live original = Original { id: notice.id, versions: notice.versions, topic: notice.details.topic }

  <button
    class="ghost"
    on.click={
      // allow(unchecked-edit): only a screen that's out of date is refused, and the copy opens.
      id = await Server.drafting.make_copy(Seen.of(@original))
      await on.copied(id)
    }
  >
    <Icon name={icons.copy_plus}/>{say(:make_copy)}
  </button>
}

// A translator writes the language that's waiting in its job. Here it would count as a second edit.
fn may_edit(me: account.Me, notice: Detail, language: Language) -> Bool {
  is_their_job = me.duties.has(:translate) and notice.job == some(:translate(language))
  notice.stage is not :archived and not is_their_job
}

fn versions_of(notice: Detail) -> List<Version> {
  Version.all.filter(version => match version {
    :latest => true
    :agreed => notice.agreed is not none and notice.job is not none
    :public => notice.published is not none
  })
}

table label_of(version: Version) -> Text {
  :latest => say(:latest)
  :agreed => say(:agreed)
  :public => say(:public)
}

view PairPanes(pair: Pair) {
  <div class="panes">
    for language in Language.all key language {
      <Pane language={language}>
        <WordingText language={language} wording={pair.wording(language)}/>
      </Pane>
    }
  </div>
}

view LatestPane(notice: Detail, me: account.Me, language: Language, edit is_editing: Bool) {
  live wording = notice.texts.wording(language)
  live comparison = comparison_for(notice, language)

  <Pane language={language} caption={if @is_editing { "" } else { @comparison.caption }}>
    view buttons() {
      if may_edit(me, notice, language) and not @is_editing {
        <button class="small" aria-label={say(:change_in(language))} on.click={@is_editing = true}>
          <Icon name={icons.pencil}/>
          {say(:change)}
        </button>
      }
    }

    if @is_editing {
      <WordingEditor notice={notice} language={language} on.close={@is_editing = false}/>
    } else if @wording is some(written) {
      <WordingChanges language={language} before={@comparison.before} after={written}/>
    } else {
      <p class="aside">{say(:not_written)}</p>
    }
  </Pane>
}

data Comparison { caption: Text, before: Wording? = none }

// A translator needs the changes since the last agreement, and an editor those since publishing.
fn comparison_for(notice: Detail, language: Language) -> Comparison {
  wording = notice.texts.wording(language) else return Comparison { caption: "" }
  agreed = notice.agreed else return Comparison { caption: say(:first_draft) }
  if notice.job is some(job) and job.is_edited(language) {
    return Comparison { caption: say(:since_agreed), before: agreed.wording(language) }
  }

  if notice.job is none and notice.published is some(up) and up.wording(language) != wording {
    return Comparison { caption: say(:since_published), before: up.wording(language) }
  }

  Comparison { caption: say(:as_agreed) }
}
