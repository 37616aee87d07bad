// sound.py puts this in the built page, ahead of the page's own script. It presses the page's
// buttons, and sends back what would have come out of the loudspeaker.
const take = fetch("/take").then(reply => reply.json())
const sampleRate = 22050
let now = 0
let context = null

// The page gets a context that renders to memory, on a clock that's moved by hand. So a slow
// machine hears just what a fast one does. It starts asleep, as a phone's may.
function installContext(seconds) {
  window.AudioContext = class extends OfflineAudioContext {
    #state = "suspended"

    constructor() {
      super(1, Math.ceil(seconds * sampleRate), sampleRate)
      context = this
    }

    get currentTime() { return now }
    get state() { return this.#state }
    async resume() { this.#state = "running" }
  }
}

const nextTurn = () => new Promise(resolve => setTimeout(resolve))

async function record() {
  const { presses, seconds } = await take
  installContext(seconds)

  // The page clears the address's query once it has opened the loop that's in it.
  while (location.search) await nextTurn()
  for (const [time, label] of presses) {
    now = time
    document.querySelector(`[aria-label="${label}"]`).click()
    await nextTurn()
  }

  if (context?.state !== "running") return new Float32Array(seconds * sampleRate)
  return (await context.startRendering()).getChannelData(0)
}

record().then(
  samples => fetch("/samples", { method: "POST", body: samples }),
  error => fetch("/error", { method: "POST", body: String(error) }),
)
