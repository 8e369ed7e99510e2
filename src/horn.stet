// The horn in the bottom border, with the sound that it turns on and off.
import codec
import markup
import ./layout { cream, gold, ink, teal, tile }
import ./printout

const player: Str = embed "horn.js"

// Its plate laps over the right end of the title's. It's drawn off, as it stays if its script
// can't run, and it's printed off.
pub fn draw(workers: Int, wav: [u8]) -> Html {
  // An Html template takes no data in these tags. They hold only base64 and the file above.
  recording = markup.any_html("<metadata>data:audio/wav;base64,{codec.base64(wav)}</metadata>")
  script = markup.any_html("<script><![CDATA[\n{player}]]></script>")
  """
    <g class='horn' role='button' aria-pressed='false' cursor='pointer' transform='translate({layout.width(workers) / 2 + 150} {layout.height - tile})'>
    <title>Turn the sound on or off</title><rect x='-4' width='64' height='{tile}' fill='{teal}'/>
    <path d='M13 16V20Q13 25 18 25Q23 25 23 20V16' fill='none' stroke='{gold}' stroke-width='2.5'/>
    <path d='M3 11L7 13H18Q28 13 34 4V26Q28 17 18 17H7L3 19Z' fill='{gold}' stroke='{ink}'/>
    <g fill='none' stroke='{cream}' stroke-width='2.5'><path data-while='off' class='{printout.put_on}' d='M41 10L51 20M51 10L41 20'/>
    <path data-while='on' class='{printout.left_off}' display='none' d='M39 11Q42 15 39 19M44 8Q49 15 44 22M49 5Q56 15 49 25'/></g></g>
    {printout.style()}
    {recording}
    {script}

    """
}
