import ./bench
import ./views/weight_plot { WeightPlot }

view Page() {
  <main class="flow">
    <h1>"Violin Wood Shortlist"</h1>
    if bench.favorite_weight is some(weight) {
      <WeightPlot finalists={bench.shortlist.finalists} favorite_weight={weight}/>
    }
  </main>
}
