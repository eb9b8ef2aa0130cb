// An audio worklet that reports each sample on which a note begins, which is a loud one after a
// long quiet, and then the note's first fifth of a second. A busy page can't make it miss anything.
export const listener = `
  registerProcessor("listener", class extends AudioWorkletProcessor {
    at = 0;
    lastLoud = -Infinity;
    note = null;
    process([[left = [], right = []]]) {
      for (let i = 0; i < left.length; i++, this.at++) {
        const sample = left[i] + right[i];
        if (this.note?.samples.push(sample) === 9600) {
          this.port.postMessage(this.note);
          this.note = null;
        }
        if (Math.abs(sample) < 0.1) continue;
        if (this.at - this.lastLoud > 4800) {
          this.port.postMessage(this.at);
          this.note = { began: Date.now(), samples: [] };
        }
        this.lastLoud = this.at;
      }
      return true;
    }
  });`;

// Runs in the page before Play is pressed, and collects the listener's reports in `onsets` and
// `notes`. The listener is loaded along with the page's own worklet, so that it misses no note.
export function addEars() {
  window.onsets = [];
  window.notes = [];

  const { addModule } = Worklet.prototype;
  Worklet.prototype.addModule = async function (...args) {
    await addModule.call(this, "/listener.js");
    return addModule.apply(this, args);
  };
  const { connect } = AudioNode.prototype;
  AudioNode.prototype.connect = function (target) {
    window.audio = this.context;
    const tap = new AudioWorkletNode(audio, "listener", { numberOfOutputs: 0 });
    tap.port.onmessage = ({ data }) => (data.samples ? notes : onsets).push(data);
    connect.call(this, tap);
    return connect.call(this, target);
  };

  // Waits for a note, and gives the MIDI number that's strongest in it.
  window.pitchOfNote = async (index) => {
    await until(() => notes[index]);
    const strengths = Array.from({ length: 100 }, (_, pitch) => {
      const step = (2 * Math.PI * 440 * 2 ** ((pitch - 69) / 12)) / audio.sampleRate;
      const along = (wave) => notes[index].samples.reduce((sum, sample, i) => sum + sample * wave(step * i), 0);
      return Math.hypot(along(Math.cos), along(Math.sin));
    });
    return strengths.indexOf(Math.max(...strengths));
  };
}
