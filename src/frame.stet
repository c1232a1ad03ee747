// The frame of an SVG file, for a single run's page or a book's.
import markup
import ./symbols { placed }

// The lengths are in the drawing's own units.
pub data Frame {
  width: Int,
  height: Int,
  margin: Int,
  shown_size: (Text, Text),  // The width and height for a viewer, with any unit.
  title: Text? = none,       // Only a single run's page has one.
  page_number: Html = "",    // Only a book's page has one.
}

pub fn Frame.around(self, body: Html) -> Text {
  (shown_width, shown_height) = @shown_size
  title: Html = if @title is some(text) { "<title>{text}</title>\n" } else { "" }
  page: Html = """
    <svg xmlns='http://www.w3.org/2000/svg' width='{shown_width}' height='{shown_height}' viewBox='0 0 {@width} {@height}' font-family='Helvetica, Arial, sans-serif'>
    {title}<rect width='{@width}' height='{@height}' fill='#ffffff'/>
    {placed(@margin, @margin, body)}{@page_number}</svg>

    """
  page.xml()
}
