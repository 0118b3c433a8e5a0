// What every page has in common.
import markup { Html }
import server/http { Response }
import server/page

const style: Html = embed "style.html"

pub fn respond(title: Str, content: Html, status: u16 = 200) -> Response {
  page.html(status, """
    <!doctype html>
    <html lang="en">
    <meta charset="utf-8">
    <meta name="viewport" content="width=device-width, initial-scale=1">
    <title>{title} · Offset approval</title>
    {style}
    <header><a class="brand" href="/">Offset approval</a></header>
    <main><h1>{title}</h1>{content}</main>
    </html>
    """)
}
