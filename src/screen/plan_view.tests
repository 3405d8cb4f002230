import /src/document { Document }
import /src/drain { Drain }
import /src/plan { Plan }
import /src/sketch { fork, main_at, point }

fn drawn(plan: Plan) -> Text {
  var frame = Frame.new((50, 9))
  viewport = Viewport.fitting(plan.structures.map(each => each.at), Area { columns: 50, rows: 9 })
  draw(edit frame, Document.new(Drain.of(plan)).design, viewport, [0, 2], none)
  frame.text()
}

test "the plan shows the streets, the run and the crossing that's responsible" {
  streets: List<Street> = [
    Street { name: "Elm", route: Segment { from: point(-10), to: point(200) } },
    Street { name: "Oak", route: Segment { from: point(100, 70), to: point(100) } },
  ]
  expect drawn(Plan { ..fork(), streets, mains: [main_at("W1", 30, 98.7)] }) == """
                           ⢰  ⢰
                           ⢸ Oak
                           ⢸ ▣I2
                           ⢸ ⡇⢸
                           ⢸ ⡇⢸
                           ⢸ ⡇⢸
       ⠤⠤⠤⠤⠤⠤⠤⠤W1⠤⠤⠤⠤⠤⠤⠤⠤⠤⠤⢼⠄↓⢼⠤⠤⠤⠤⠤⠤⠤⠤⠤⠤⠤⠤⠤⠤⠤⠤⠤⠤⠄
         ▣I1⠶⠶⠶!⠶⠶⠶⠶⠶⠶⠶→⠶⠶⠶⠶⠶●M1⠶⠶⠶⠶⠶⠶⠶⠶⠶⠶⠶→⠶⠶⠶⠶⠶▽O1
       Elm⠉⠉⠉⠉⠉⠃⠉⠉⠉⠉⠉⠉⠉⠉⠉⠉⠉⠉⠉⠉⠉⠉⠉⠉⠉⠉⠉⠉⠉⠉⠉⠉⠉⠉⠉⠉⠉⠉⠉⠁
    """
}
