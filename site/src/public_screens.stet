// What visitors see. Each notice is always shown in both languages, with the Welsh first.
import icons { Icon }
import messages
import ../../share/topics { Topic }
import ../../share/wording { Language }
import ../../src/noticeboard { PublicNotice }
import ./dates
import ./layout { PublicLayout }
import ./names
import ./wording_views { Body }

table Say              | text: Literal? {
  title                | `Public notices`
  search               | `Search in Welsh or English`
  topic                | `Topic`
  all_topics           | `All topics`
  count(count: Int)    | `{count, plural, one {# notice} other {# notices}}`
  none_yet             | `There are no notices at the moment.`
  none_found           | `No notices match that search.`
  published(day: Text) | `Published {day}`
  updated(day: Text)   | `Updated {day}`
  newer                | `Newer notices`
  older                | `Older notices`
  all_notices          | `All notices`
}

Say is translated

view PublicList(
  edit search: Text = "",
  edit topic: Topic? = none,
  edit page: Int = 1,
) at "/" in PublicLayout {
  live found = await Server.noticeboard.list(@search, @topic, @page)

  fn turn_to(number: Int) {
    @page = number
    Window.scroll_to("filters")
  }

  <title>{say(:title)}</title>
  <div id="filters" class="filters" role="search">
    <input
      type="search"
      aria-label={say(:search)}
      placeholder={say(:search)}
      value={edit @search}
      on.input={@page = 1}
    />
    <select aria-label={say(:topic)} value={edit @topic} on.change={@page = 1}>
      <option value="">{say(:all_topics)}</option>
      for choice in Topic.all key choice {
        <option value={choice.name}>{names.topic(choice)}</option>
      }
    </select>
    <p class="muted" role="status">{say(:count(@found.total))}</p>
  </div>
  if @found.total == 0 {
    <p class="empty">
      if @search.is_blank() and @topic is none { {say(:none_yet)} } else { {say(:none_found)} }
    </p>
  }
  for notice in @found.notices { <NoticeArticle notice={notice} is_linked={true}/> }
  <div class="row">
    if @found.page > 1 {
      <button on.click={turn_to(@found.page - 1)}>{say(:newer)}</button>
    }
    if @found.has_older {
      <button class="end" on.click={turn_to(@found.page + 1)}>{say(:older)}</button>
    }
  </div>
}

view PublicDetail(id: Text) at "/notices/{id}" in PublicLayout {
  live notice = await Server.noticeboard.get(id)

  <title>"{@notice.pair.welsh.title} | {@notice.pair.english.title}"</title>
  <div class="row tools">
    <a href="/" class="button ghost"><Icon name={icons.arrow_left}/>{say(:all_notices)}</a>
  </div>
  <NoticeArticle notice={@notice} is_linked={false}/>
}

view NoticeArticle(notice: PublicNotice, is_linked: Bool) {
  live day = dates.in_full(dates.day_of(notice.at))

  <article class="card">
    <header>
      <strong>{names.topic(notice.topic)}</strong>
      <span>
        {if notice.is_update { say(:updated(@day)) } else { say(:published(@day)) }}
      </span>
    </header>
    for language in Language.all key language {
      wording = notice.pair.wording(language)
      <div class="wording" lang={language.tag()}>
        <h2>
          if is_linked {
            <a href="/notices/{notice.id}">{wording.title}</a>
          } else {
            {wording.title}
          }
        </h2>
        <Body text={wording.body}/>
      </div>
    }
  </article>
}
