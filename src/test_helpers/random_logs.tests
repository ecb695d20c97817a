// Draws the logs of two cookers in which things go wrong.
import random { Rng }
import time
import ../models/any_log_model { Degrees }

fn pick(edit rng: Rng, items: [Str]) -> Text { items[rng.below(items.size)] }

data Line { second: Int, cooker: Text, rest: Text }

fn Line.text(self) -> Text {
  "{time.format(Moment.from_seconds(@second))},{@cooker},{@rest}"
}

const products: List<Str> = [
  "peas,A2", "peas,A2", "peas,A2", "peas,A2", "corn,A2", "corn,A2", "peas,A10", "kale,A2",
]

const temperatures: List<Str> = [
  "121", "121", "121", "121", "121.5", "122", "122", "125", "125", "120.999", "118", "117.999",
]

// Most batches are run properly, so that one mishap is often all that stands in a batch's way.
const courses: List<Str> = [
  "heat cook cool done",
  "heat cook cool done",
  "heat cook cool done",
  "cook cool",
  "cook cool",
  "cook cook cool cool done done",
  "heat cook heat cook cool done",
  "cook cool cook cool done",
  "cook cool heat",
  "cook abort cool done",
  "cook cool abort",
  "cook done",
  "heat cook",
]

fn cooker_lines(edit rng: Rng, cooker: Str) -> List<Line> {
  var lines = List<Line>(), second = 0
  for _ in 0..rng.between(1, 3) {
    for _ in 0..rng.between(1, 2) {
      rest = "LOAD,B{rng.below(9)},{pick(edit rng, products)}"
      lines.push(Line { second, cooker, rest })
    }

    for phase in pick(edit rng, courses).words() {
      lines.push(Line { second, cooker, rest: "PHASE,{phase}" })
      for _ in 0..if phase == "cook" { rng.between(2, 6) } else { rng.below(3) } {
        second += [0, 1, 30, 30, 59, 60, 60, 60, 60, 61][rng.below(10)]
        lines.push(Line { second, cooker, rest: "TEMP,{pick(edit rng, temperatures)}" })
        if rng.below(6) == 0 {
          rest = "MANUAL,{pick(edit rng, temperatures)},Ann"
          lines.push(Line { second: second + rng.between(-1, 1), cooker, rest })
        }
      }
    }

    second += 30 * rng.below(3)
  }

  lines
}

const stray_records: List<Str> = [
  "LOAD,extra,peas,A2",
  "PHASE,heat",
  "PHASE,cook",
  "PHASE,done",
  "TEMP,110",
  "MANUAL,110,Bo",
  "LOAD,,peas,A2",
  "PHASE,boil",
  "TEMP,ERR",
  "MANUAL,low,Bo",
  "MANUAL,110",
]

type Mishap = lost | repeated | moved | cut_short | joined | blank | inserted | late | wrong_date

fn suffer(edit rng: Rng, edit log: List<Text>, lines: [Line]) {
  at = rng.below(log.size)
  like = lines[min(at, lines.size - 1)]
  extra = Line { ..like, rest: pick(edit rng, stray_records) }
  match Mishap.all[rng.below(Mishap.all.size)] {
    :lost => log.remove(at)
    :repeated => log.insert(rng.between(at, log.size), log[at])
    :moved => {
      line = log.remove(at)
      log.insert(rng.below(log.size + 1), line)
    }
    :cut_short => log[at] = log[at].first_bytes(rng.below(log[at].size + 1))
    :joined => log[at] += extra.text()
    :blank => log.insert(at, " ")
    :inserted => log.insert(at, extra.text())
    :late => log.push(extra.text())
    :wrong_date => log[at] = log[at].replace("1970", pick(edit rng, ["1969", "9970"]))
  }
}

// Most pauses come to about as long as a silence may last.
fn pause(edit rng: Rng, edit lines: List<Line>) {
  seconds = [840, 841, 900, 901, 10_800][rng.below(5)]
  from = rng.below(lines.size)
  for edit line in lines[from..] { line.second += seconds }
}

// Most of the recorder's readings are checked to within half a degree, or to just more.
fn add_checks(edit rng: Rng, edit lines: List<Line>) {
  errors: List<Degrees> = [0, 0, 0, 0.5, 0.5, 0.501, 2, -0.001, -0.5, -0.501]
  for line in copy lines {
    recorded = Degrees.read(line.rest.strip_prefix("TEMP,") else continue) else continue
    if rng.below(3) > 0 { continue }
    second = line.second + [-1, 0, 0, 0, 0, 1, 60, 61][rng.below(8)]
    rest = "MANUAL,{recorded + errors[rng.below(errors.size)]},Cy"
    lines.push(Line { ..line, second, rest })
  }
}

pub fn draw_log(seed: u64, has_pause: Bool, has_checks: Bool = false) -> Text {
  var rng = random.new(seed)
  var lines = cooker_lines(edit rng, "R1") + cooker_lines(edit rng, "R2")
  if has_checks { add_checks(edit rng, edit lines) }
  lines.sort_by(line => line.second)
  if has_pause { pause(edit rng, edit lines) }
  var log = lines.map(line => line.text())
  for _ in 0..rng.below(5) { suffer(edit rng, edit log, lines) }
  log.join("\n")
}
