import icons { Icon }
import ./experiments
import ./lab
import ./stage { Stage }

view Page() {
  <div class="lab dark">
    <header><h1>"A Magnet in " <em>"Invisible Syrup"</em></h1></header>
    <main>
      <Stage/>
      <div class="tools">
        <button class="primary" on.click={lab.launch()}>
          <Icon name={icons.play}/>{lab.experiment.launch_label}
        </button>
      </div>
    </main>
    <aside>
      <p class="story">{experiments.story(lab.experiment)}</p>
      <Meters/>
    </aside>
  </div>
}

view Meters() {
  <dl class="meters">
    <Meter label="Speed" figure={(lab.bench.magnet.speed() / 10.0).to_fixed(0)} unit="cm/s"/>
    <Meter label="Strongest eddy" figure={lab.bench.strongest_eddy().to_fixed(0)} unit="A"/>
    <Meter label="Drag" figure={lab.bench.braking.force.length().to_fixed(1)} unit="N"/>
    <Meter label="Heat made" figure={(lab.bench.braking.heat * 1000.0).to_fixed(0)} unit="mJ"/>
  </dl>
}

view Meter(label: Str, figure: Str, unit: Str) {
  <div><dt>{label}</dt><dd><b>{figure}</b>" {unit}"</dd></div>
}
