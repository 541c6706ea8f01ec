import widgets/tabs
import widgets/toasts
import widgets/tooltips
import ./chart { SpeedChart }
import ./controls { Pieces, Tools }
import ./experiments { Experiment }
import ./help { Hint, Key }
import ./keys
import ./lab
import ./notebook_view { Entries, TrialStatus }
import ./progress { Goals }
import ./sharing { UncopiedLink }
import ./stage { Stage }

view Page() {
  <div class="lab dark" on.keydown={keys.run_shortcut(event)}>
    <header>
      <h1>"A Magnet in " <em>"Invisible Syrup"</em></h1>
      <tabs.Tabs
        id="experiments"
        aria-label="Experiments"
        items={Experiment.all}
        selected={lab.station.experiment}
        on.select={lab.visit(value)}
      >
        view label(experiment) { {experiment.title} }
      </tabs.Tabs>
    </header>
    <tabs.Panel id="experiments" class="experiment">
      <main>
        <Stage/>
        <div class="remarks"><Hint/><TrialStatus/></div>
        <Tools/>
        <Key/>
      </main>
      <aside>
        <p class="story">{experiments.story(lab.station.experiment)}</p>
        <Goals/>
        <Meters/>
        <SpeedChart/>
        <Pieces/>
        <Entries/>
      </aside>
    </tabs.Panel>
    <UncopiedLink/>
    <tooltips.Tooltips/>
    <toasts.ToastList/>
  </div>
}

view Meters() {
  <dl class="meters">
    <Meter
      label="Speed"
      figure={(lab.station.bench.magnet.speed() / 10.0).to_fixed(0)}
      unit="cm/s"
    />
    <Meter label="Strongest eddy" figure={lab.station.bench.strongest_eddy().to_fixed(0)} unit="A"/>
    <Meter label="Braking force" figure={lab.station.bench.force().length().to_fixed(1)} unit="N"/>
    <Meter label="Heat made" figure={(lab.station.bench.heat * 1000.0).to_fixed(0)} unit="mJ"/>
  </dl>
}

view Meter(label: Str, figure: Str, unit: Str) {
  <div><dt>{label}</dt><dd><b>{figure}</b>" {unit}"</dd></div>
}
