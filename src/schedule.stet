// A looped schedule: the order in which the nodes fire in one period.
import ./dataflow { Graph }
import ./kinds { Count }
import ./unrolling { firings, kept, repeated }

pub type Step = fire(count: Count, node: Size) | repeat(count: Count, body: List<Step>)

// Returns steps that do `body` several times, with no loop that could be left out or merged.
pub fn looped(count: Count, take body: List<Step>) -> List<Step> {
  claim firings(result) == repeated(firings(body), count)

  if count == 1 { return body }

  match body {
    [:fire(inner, node)] => {
      proof unrolling.repeated_twice([node], inner, count)
      [:fire(count * inner, node)]
    }
    [:repeat(inner, steps)] => {
      proof unrolling.repeated_twice(firings(steps), inner, count)
      [:repeat(count * inner, steps)]
    }
    else => [:repeat(count, body)]
  }
}

// Returns the steps without the firings of the nodes that aren't kept.
pub fn only(steps: [Step], is_kept: [Bool]) -> List<Step> {
  claim firings(result) == kept(firings(steps), is_kept)

  var shorter = List<Step>()
  for done, step in steps {
    invariant firings(shorter) == kept(firings(steps[..done]), is_kept)

    match step {
      :fire(count, node) => {
        proof unrolling.kept_of_repeated([node], count, is_kept)
        if is_kept[node] { shorter.push(step) }
      }
      :repeat(count, body) => {
        proof unrolling.kept_of_repeated(firings(body), count, is_kept)
        shorter.push(:repeat(count, only(body, is_kept)))
      }
    }
  }

  shorter
}

// Returns the same firings, with no burst longer than `longest` says for its node.
pub fn chopped(steps: [Step], longest: [Count]) -> List<Step> {
  claim firings(result) == firings(steps)

  var pieces = List<Step>()
  for done, step in steps {
    invariant firings(pieces) == firings(steps[..done])

    match step {
      :fire(count, node) if count > longest[node] => {
        most = longest[node]
        proof unrolling.repeated_twice([node], most, count / most)
        proof unrolling.repeated_in_turn([node], count / most * most, count % most)
        pieces.push(:repeat(count / most, [:fire(most, node)]))
        if count % most > 0 { pieces.push(:fire(count % most, node)) }
      }
      :fire(_, _) => pieces.push(step)
      :repeat(count, body) => pieces.push(:repeat(count, chopped(body, longest)))
    }
  }

  pieces
}

// Counts the steps, and those inside their loops.
pub fn step_count(steps: [Step]) -> Int {
  steps.sum(step => if step is :repeat(_, body) { 1 + step_count(body) } else { 1 })
}

// Writes a schedule such as "2(a 3(b)) c", which stands for a b b b a b b b c.
pub fn text(graph: Graph, steps: [Step]) -> Text {
  steps
    .map(step => match step {
      :fire(1, node) => graph.nodes[node].name
      :fire(count, node) => "{count}({graph.nodes[node].name})"
      :repeat(count, body) => "{count}({text(graph, body)})"
    })
    .join(" ")
}

// Returns the size of that text, without the memory to write it.
pub fn text_size(graph: Graph, steps: [Step]) -> Int {
  spaces = max(steps.size - 1, 0)
  spaces + steps.sum(step => match step {
    :fire(1, node) => graph.nodes[node].name.size
    :fire(count, node) => "{count}()".size + graph.nodes[node].name.size
    :repeat(count, body) => "{count}()".size + text_size(graph, body)
  })
}
