// An audio worklet that reports each sample on which a note begins, which is a loud one after a
// long quiet.
export const listener = `
  registerProcessor("listener", class extends AudioWorkletProcessor {
    at = 0;
    lastLoud = -Infinity;
    process([[left = [], right = []]]) {
      for (let i = 0; i < left.length; i++, this.at++) {
        if (Math.abs(left[i] + right[i]) < 0.1) continue;
        if (this.at - this.lastLoud > 4800) this.port.postMessage(this.at);
        this.lastLoud = this.at;
      }
      return true;
    }
  });`;

// Runs in the page before Play is pressed, and collects the listener's reports in `onsets`. The
// listener is loaded along with the page's own worklet, so that it misses no note.
export function addEars() {
  window.onsets = [];
  let analyser;

  // The MIDI number of the strongest note that's sounding, or null in a silence.
  window.pitch = () => {
    const decibels = new Float32Array(4096).fill(-Infinity);
    analyser?.getFloatFrequencyData(decibels);
    const peak = Math.max(...decibels);
    if (peak < -60) return null;
    const hertz = (decibels.indexOf(peak) * analyser.context.sampleRate) / analyser.fftSize;
    return Math.round(69 + 12 * Math.log2(hertz / 440));
  };

  const { addModule } = Worklet.prototype;
  Worklet.prototype.addModule = async function (...args) {
    await addModule.call(this, "/listener.js");
    return addModule.apply(this, args);
  };
  const { connect } = AudioNode.prototype;
  AudioNode.prototype.connect = function (target) {
    const tap = new AudioWorkletNode(this.context, "listener", { numberOfOutputs: 0 });
    tap.port.onmessage = (event) => onsets.push(event.data);
    connect.call(this, tap);
    analyser = new AnalyserNode(this.context, { fftSize: 8192, smoothingTimeConstant: 0 });
    connect.call(this, analyser);
    return connect.call(this, target);
  };
}
