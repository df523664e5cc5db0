// A member's private conversations about hints, beside the one that's open.
import editing { Draft }
import icons { Icon }
import router
import widgets/relative_time { RelativeTime }
import ../../share/limits { longest_conversation }
import ../../src/questions { Conversation, ShownMessage, Summary }
import ../../src/rows { MessageText }
import ./layout { CircleLayout, Count }
import ./message_load { Reach, line_start, message_pieces, typeset_lines }
import ./prose { Passage, Prose, ProseLine, TypedLine }
import ./prose_field { ProseField }
import ./role_badge { RoleBadge, role_word }

view QuestionsLayout(children: view()) in CircleLayout {
  live summaries = await Server.questions.list()
  live are_typeset = typeset_lines(@summaries.map(summary => summary.last_message))

  <title>"Questions"</title>
  <h1>"Questions"</h1>
  <div class="inbox">
    <div>
      if @summaries.is_empty() {
        <p class="empty">
          "When you ask about a hint that you've opened, or someone asks about one of yours, it shows up here."
        </p>
      }
      <ul aria-label="Conversations">
        for i, summary in @summaries key (summary.hint_id, summary.asker_id) {
          <SummaryRow summary={summary} is_typeset={@are_typeset[i]}/>
        }
      </ul>
    </div>
    <article class="stack">children()</article>
  </div>
}

view SummaryRow(summary: Summary, is_typeset: Bool) {
  live is_open = router.segments() == ["questions", summary.hint_id, summary.asker_id]
  live partner = "{role_word(summary.is_partner_leader)} {summary.partner}"

  <li>
    <a
      href="/questions/{summary.hint_id}/{summary.asker_id}"
      aria-label="{@partner}, {summary.title}{if summary.unread > 0 { ", unread" } else { "" }}"
      aria-current={if @is_open { "page" }}
    >
      <span>
        <RoleBadge is_leader={summary.is_partner_leader}/>
        <b>{summary.partner}</b>
        <Count of={summary.unread}/>
      </span>
      <small><RelativeTime at={summary.last_at} is_past={true}/></small>
      <p>
        "{summary.title}: "
        if is_typeset {
          <ProseLine text={summary.last_message}/>
        } else {
          <TypedLine text={line_start(summary.last_message)}/>
        }
      </p>
    </a>
  </li>
}

view NothingOpen() at "/questions" in QuestionsLayout {
  live summaries = await Server.questions.list()

  if not @summaries.is_empty() { <p class="empty">"Choose a conversation to read it."</p> }
}

view ConversationScreen(
  hint_id: Text,
  asker_id: Text,
) at "/questions/{hint_id}/{asker_id}" in QuestionsLayout {
  live talk = await Server.questions.one(hint_id, asker_id)

  <a class="back" href="/questions"><Icon name={icons.arrow_left}/>"All conversations"</a>
  <hgroup>
    <h2>
      <RoleBadge is_leader={@talk.is_partner_leader}/>
      "{@talk.partner}, about "
      <a href="/puzzles/{@talk.puzzle_id}">{@talk.title}</a>
    </h2>
    <p class="facts">
      <span><Icon name={icons.lock}/>" Only you and {@talk.partner} can read this."</span>
    </p>
  </hgroup>
  <div class="statement">
    <small class="muted">
      if @talk.is_asker { "{@talk.partner}'s hint" } else { "Your hint" }
    </small>
    <Prose text={@talk.hint}/>
  </div>
  <Messages talk={@talk}/>
  <Composer talk={@talk}/>
}

view Messages(talk: Conversation) {
  var reach = Reach.newest(talk.messages)
  var count_at_first = talk.messages.size
  live drawn = @reach.drawn(talk.messages)

  task mark_read {
    run while talk.unread > 0
    restart on @drawn.end

    // If this fails, the messages just stay marked as unread.
    await Server.questions.mark_read(talk.hint_id, talk.asker_id, @drawn.end) catch _ {}
  }

  // Whoever has just sent a message sees it, however far back they'd gone.
  task show_own_message {
    restart on talk.messages.count(message => message.is_mine)

    if @reach.end is not none { @reach = Reach.newest(talk.messages) }
  }

  <div class="thread" tabindex="-1">
    if @drawn.start > 0 {
      <button on.click={@reach = @reach.earlier(talk.messages)}>"Show earlier messages"</button>
    }
    <ol class="messages" aria-live="polite">
      for message in talk.messages[@drawn.start..@drawn.end] {
        // A screen reader announces what's new, and not a batch of what was already there.
        <Bubble
          message={message}
          partner={talk.partner}
          aria-live={if message.number <= @count_at_first { "off" }}
        />
      }
    </ol>
    if @drawn.end < talk.messages.size {
      <button on.click={@reach = @reach.later(talk.messages)}>"Show later messages"</button>
    }
  </div>
}

view Bubble(message: ShownMessage, partner: Text, ...li) {
  <li class.mine={message.is_mine} ...>
    <MessageProse text={message.text}/>
    <small class="muted">
      <b>
        if message.is_mine { "You" } else { "{partner}" }
      </b>
      " · "
      <RelativeTime at={message.sent_at} is_past={true}/>
    </small>
  </li>
}

view MessageProse(text: Str) { <Passage parts={message_pieces(text)}/> }

view Composer(talk: Conversation) {
  var draft = Draft<MessageText>.blank()

  <form
    edits={edit @draft}
    key={(talk.hint_id, talk.asker_id)}
    on.submit={
      await Server.questions.send(talk.hint_id, talk.asker_id, form)
      form.reset()
    }
  >
    // The field stays, with whatever was being written as the conversation filled up.
    if talk.is_full {
      <p class="alert warning" role="status">
        "This conversation is full. It has reached the limit of {longest_conversation.with_commas()} messages."
      </p>
    } else if not talk.is_asker and not talk.has_asker_solved {
      <p class="alert">"{talk.partner} hasn't solved this yet, so answer gently."</p>
    }
    <ProseField
      label={if talk.messages.is_empty() { "Your question" } else { "Your message" }}
      typed={@draft.text()}
      preview={MessageProse}
      value={edit @draft}
      required
    />
    <footer>
      <button class="primary" disabled={talk.is_full}><Icon name={icons.send}/>"Send"</button>
    </footer>
  </form>
}
