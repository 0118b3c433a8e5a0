// Reads what a reply shows.
import csv
import server/scenarios { Reply }

// The text between the first `start` and the `end` that follows it.
pub fn between(text: Str, start: Str, end: Str) -> Text {
  rest = text.cut_text(start).1 else panic("the page lacks {start}")
  rest.cut_text(end).0
}

pub fn all_between(text: Str, start: Str, end: Str) -> List<Text> {
  text.split_text(start).list()[1..].map(rest => Text(rest.cut_text(end).0))
}

// The page that a form which was saved leads to.
pub fn destination(reply: Reply) -> Text {
  expect reply.status() == 303
  reply.header("location")
}

// Why a request was refused, as its page says.
pub fn alert(reply: Reply) -> Text {
  between(reply.body, "role='alert'>", "</p>").replace("&#39;", "'")
}

// The cells of the first table row that begins with `heading`, without their markup.
pub fn cells(page: Str, heading: Str) -> List<Text> {
  between(page, ">{heading}</", "</tr>")
    .split_text("<td")
    .list()[1..]
    .map(cell => between(cell, ">", "<"))
}

// The frames in a page's table of offsets.
pub fn frame_names(page: Str) -> List<Text> {
  all_between(page, "<tr><th><a ", "/a>").map(link => between(link, ">", "<"))
}

// The path of the frame that has this name in a page's table of offsets.
pub fn frame_link(page: Str, name: Str) -> Text {
  link = all_between(page, "<tr><th><a href='", "</a>").first_where(it => it.ends_with("'>{name}"))
    else panic("the table lacks {name}")
  link.cut('\'').0
}

// The inputs on the first table row that begins with `heading`, each as "name=value".
pub fn inputs(form: Str, heading: Str) -> List<Text> {
  between(form, ">{heading}</", "</tr>").split_text("<input").list()[1..].map(input => {
    value = if input.contains("value='") { between(input, "value='", "'") } else { "" }
    "{between(input, "name='", "'")}={value}"
  })
}

// One frame's part of a card or a review page.
pub fn section(page: Str, frame_name: Str) -> Text {
  between(page, "<h3>{frame_name},", "</section>")
}

// What a card or a review page gives above its first table, such as "-60 µm, on Z of G55".
pub fn largest_move(page: Str) -> Text {
  top = page.cut_text("<table>").0
  if top.contains("Nothing moves") { return "none" }
  between(top, "Largest move: <strong>", "</strong>")
}

// The proposals that a frame's page links to, each as "PATH by NAME".
pub fn linked_proposals(page: Str) -> List<Text> {
  page.split_text("<li>").list()[1..].map(item => {
    "{between(item, "href='", "'")} by {between(item, "<strong>", "<")}"
  })
}

// The parts of a page's live region. A review's are its summary, its buttons and the live offsets.
pub fn live_parts(page: Str) -> List<Text> {
  page.split_text("<div class='part'>").list()[1..].map(part => Text(part))
}

// A page of a machine's record of limits, with each entry as "Changed by … at …: X 0 1 0 2, Y …".
pub fn limits_entries(page: Reply) -> List<Text> {
  expect page.status() == 200
  page.body.split_text("<article>").list()[1..].map(card => {
    heading = between(card, "<p>", ".</p>").replace("<strong>", "").replace("</strong>", "")
    body = between(card, "<tbody>", "</tbody>")
    letters = body.split_text("<th>").list()[1..].map(row => Text(row.cut('<').0))
    rows = letters.map(letter => "{letter} {cells(body, letter).join(" ")}")
    "{heading}: {rows.join(", ")}"
  })
}

// The revision that a frame's own form, or a machine's form for its limits, would be sent with.
pub fn form_revision(page: Str) -> Int {
  between(page, `name="revision" value="`, `"`).to_int() else panic("a revision is a number")
}

// The query that leads to a list's next page.
pub fn next_page(page: Str) -> Text { "?from={between(page, "href='?from=", "'")}" }

// A CSV file's rows, without its header.
pub fn csv_body(file: Reply) -> List<List<Text>> { copy csv.rows(file.body, ',')[1..] }
