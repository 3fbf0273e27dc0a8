// Measures what the page's audio graph puts out to each ear.
//
// Sounds can't be told apart once they're mixed, so each loop is swapped for a pure tone at full
// scale. A loop that's mostly silence, as ticking is, gets one tone, and any other gets the second.
{
  const tones = { ticking: 300, steady: 200 }
  let context

  // A loop is two seconds long, and its curve ends with its first sample again.
  window.WaveShaperNode = class extends WaveShaperNode {
    set curve(loop) {
      const isTicking = loop.filter(value => Math.abs(value) < 0.001).length > loop.length / 2
      const turn = 2 * Math.PI * tones[isTicking ? "ticking" : "steady"] * 2 / (loop.length - 1)
      super.curve = loop.map((_, index) => Math.sin(turn * index))
    }
  }

  // It stands where the headphones would.
  window.AudioContext = class extends AudioContext {
    splitter = new ChannelSplitterNode(this, { numberOfOutputs: 2 })
    ears = [0, 1].map(ear => this.splitter.connect(new AnalyserNode(this, { fftSize: 32768 }), ear))

    constructor(...options) {
      super(...options)
      context = this
    }

    get destination() { return this.splitter }
  }

  // One term of a Fourier transform, under a Hann window.
  const amplitude = (samples, hertz) => {
    let [real, imaginary] = [0, 0]
    samples.forEach((value, index) => {
      const weighted = value * (1 - Math.cos(2 * Math.PI * index / samples.length))
      const angle = 2 * Math.PI * hertz * index / context.sampleRate
      real += weighted * Math.cos(angle)
      imaginary += weighted * Math.sin(angle)
    })
    return 2 * Math.hypot(real, imaginary) / samples.length
  }

  const latestSamples = ear => {
    const samples = new Float32Array(ear.fftSize)
    ear.getFloatTimeDomainData(samples)
    return samples
  }

  // Waits for the glides to end, by the audio's own clock so that a slow machine measures the same.
  // Gives the highest sample meanwhile, and then each tone's amplitude at each ear.
  window.measure = async () => {
    const settled = context.currentTime + 2
    let ears, peak = 0
    for (let isSettled = false; !isSettled;) {
      await new Promise(done => setTimeout(done, 50))
      isSettled = context.currentTime >= settled
      ears = context.ears.map(latestSamples)
      for (const samples of ears) for (const value of samples) peak = Math.max(peak, Math.abs(value))
    }

    return [peak, Object.entries(tones).map(([name, hertz]) =>
      [name, ...ears.map(samples => amplitude(samples, hertz))]
    )]
  }
}
