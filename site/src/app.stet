import ./drawing { Drawing }
import ./sample
import ./survey { Survey }

view Page() {
  <main><Drawing survey={Survey(sample.clockmakers_house())}/></main>
}
