// Records what the page's audio graph puts out to each ear, with the page's own sounds.
{
  const worklet = `registerProcessor("tap", class extends AudioWorkletProcessor {
    process([ears]) {
      this.port.postMessage([currentTime, [0, 1].map(ear => ears[ear] ?? new Float32Array(128))])
      return true
    }
  })`

  let context, onBlock = () => {}

  // It stands where the headphones would.
  window.AudioContext = class extends AudioContext {
    jack = new GainNode(this, { channelCount: 2, channelCountMode: "explicit" })

    constructor(...options) {
      super(...options)
      context = this
      const address = URL.createObjectURL(new Blob([worklet], { type: "text/javascript" }))
      this.audioWorklet.addModule(address).then(() => {
        const tap = new AudioWorkletNode(this, "tap")
        tap.port.onmessage = message => onBlock(...message.data)
        this.jack.connect(tap).connect(super.destination)
      })
    }

    get destination() { return this.jack }
  }

  // Waits for the glides to end, by the audio's own clock, and gives four seconds of each ear.
  const record = () => new Promise(done => {
    const [settled, length] = [context.currentTime + 1, 4 * context.sampleRate]
    const ears = [[], []]
    onBlock = (time, block) => {
      if (time < settled) return
      ears.forEach((samples, ear) => samples.push(...block[ear]))
      if (ears[0].length < length) return
      onBlock = () => {}
      done(ears.map(samples => samples.slice(0, length)))
    }
  })

  // Each ear's average power, in decibels.
  window.loudness = async () => (await record()).map(samples =>
    10 * Math.log10(samples.reduce((sum, value) => sum + value * value, 0) / samples.length)
  )

  // How many times a second the left ear's wave rises through zero.
  window.hertz = async () => {
    const [left] = await record()
    return Math.round(left.filter((value, index) => value >= 0 && left[index - 1] < 0).length / 4)
  }
}
