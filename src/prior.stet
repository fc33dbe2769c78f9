// The profiles that a retrieval leans on where it can't see the air.
import ./rounding { fraction_of, is_rounded }
import ./units { Degrees, Height, Temperature }

pub data Node { height: Height, temperature: Temperature }

// One with no nodes spans no height, which is also what an ascent with no prior has.
pub data Prior { nodes: List<Node> = [] }
  where every i in 1..nodes.size { nodes[i - 1].height < nodes[i].height }

pub data DatedPrior { time: Moment, prior: Prior }

pub data Priors { dated: List<DatedPrior> = [] }
  where every i in 1..dated.size { dated[i - 1].time < dated[i].time }

// Whether this is the latest prior at or before that time, or is empty if there's none.
pub spec fn Priors.is_latest(self, prior: Prior, time: Moment) -> Bool {
  if @dated.all(entry => entry.time > time) { return prior.nodes.is_empty() }
  any entry in @dated {
    entry.prior == prior
      and entry.time <= time
      and @dated.all(other => other.time <= entry.time or other.time > time)
  }
}

pub fn Priors.latest(self, time: Moment) -> Prior {
  claim @is_latest(result, time)

  count = @dated.partition_point(entry => entry.time <= time)
  @dated.get(count - 1)?.prior else Prior {}
}

pub fn Prior.spans(self, height: Height) -> Bool {
  claim result
    == (@nodes.any(node => node.height <= height) and @nodes.any(node => node.height >= height))

  not @nodes.is_empty() and @nodes[0].height <= height <= @nodes[@nodes.size - 1].height
}

// Returns the temperature at this height, however far apart the nodes on either side are.
pub fn Prior.at(self, height: Height) -> Temperature? {
  claim (result is not none) == @spans(height)
  claim if result is some(temperature) {
    @nodes.has(Node { height, temperature })
      or any i in 1..@nodes.size { is_between(height, temperature, @nodes[i - 1], @nodes[i]) }
  }

  index = @nodes.partition_point(node => node.height < height)
  upper = try @nodes.get(index)
  if upper.height == height { return upper.temperature }

  lower = try @nodes.get(index - 1)
  warming = (upper.temperature - lower.temperature).units
  climbed = (height - lower.height).units
  lower.temperature
    + Degrees.units(fraction_of(warming, climbed, (upper.height - lower.height).units))
}

// Whether this is on the straight line between two nodes, to a thousandth of a degree.
spec fn is_between(height: Height, temperature: Temperature, lower: Node, upper: Node) -> Bool {
  lower.height < height < upper.height
    and is_rounded(
      (temperature - lower.temperature).units,
      (upper.temperature - lower.temperature).units * (height - lower.height).units,
      (upper.height - lower.height).units,
    )
}
