// What every part of one picture has to agree on: the moment that it opens on, and its ids.
import markup

// What a picture defines once, and then refers to by id.
pub table Definition | stem: Literal {
  enamel             | "enamel"
  wall               | "wall"
  border             | "border"
  floor              | "floor"
  grout              | "grout"
  beam               | "beam"
}

pub data Canvas {
  first_tick: Int,  // The first frame shows every track at this tick.
  serial: Int,      // It ends each id, so that pictures on one web page don't share any.
}

// Returns a canvas on which everything moves this many ticks earlier.
pub fn Canvas.ahead(self, ticks: Int) -> Canvas {
  Canvas { ..self, first_tick: @first_tick + ticks }
}

pub fn Canvas.id(self, definition: Definition) -> Text { "{definition.stem}-{@serial}" }

// Returns the `fill` that paints with a pattern or a gradient.
pub fn Canvas.fill(self, definition: Definition) -> Text { "url(#{@id(definition)})" }

// Shows a shape at this place. An Html template takes an id here only in parts that it can check.
pub fn Canvas.place(self, definition: Definition, x: Int, y: Int, fill: Str) -> Html {
  "<use href='#{definition.stem}-{@serial}' x='{x}' y='{y}' fill='{fill}'/>"
}
