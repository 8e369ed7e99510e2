// Plays the picture's WAV in time with it, while the horn is on. This uses Web Audio, since an
// audio element leaves a gap each time that it loops. All times are in seconds.
(() => {
  // A web page may hold other pictures, and even copies of this one. So look only inside it.
  const picture = document.currentScript.ownerSVGElement;
  const horn = picture.querySelector('.horn');

  const FADE = 0.01;  // Starting or stopping in the middle of a sound would click without this.
  const NOTICE = 0.03;  // How far ahead a start is booked, so that it isn't late.
  const MOST_DRIFT = 0.05;  // The sound card and the picture have separate clocks.

  let isOn = false;
  let context, loading, recording, timer;
  let voice;  // What's playing. Its `origin` is when its loop began, by the context's clock.

  async function load() {
    const text = atob(picture.querySelector('metadata').textContent.split(',')[1]);
    const bytes = new Uint8Array(text.length);
    for (let at = 0; at < text.length; at++) bytes[at] = text.charCodeAt(at);

    // At the WAV's own rate it isn't resampled, so its loop is exactly as long as the picture's.
    context = new AudioContext({ sampleRate: new DataView(bytes.buffer).getUint32(24, true) });
    recording = await context.decodeAudioData(bytes.buffer);
  }

  // Returns when the picture's first loop began, by the context's clock. That's brought forward by
  // the time that sound takes to reach the speakers.
  function pictureOrigin() {
    const latency = (context.baseLatency || 0) + (context.outputLatency || 0);
    return context.currentTime - picture.getCurrentTime() - latency;
  }

  function hush() {
    if (!voice) return;
    const when = context.currentTime + NOTICE;
    voice.volume.gain.setTargetAtTime(0, when, FADE / 3);
    voice.source.stop(when + 3 * FADE);
    voice = undefined;
  }

  function join(origin) {
    const source = new AudioBufferSourceNode(context, { buffer: recording, loop: true });
    const volume = new GainNode(context, { gain: 0 });
    source.connect(volume).connect(context.destination);
    source.onended = () => volume.disconnect();

    // Starting on a whole frame, and from one, plays the samples as they are.
    const onFrame = time => Math.round(time * context.sampleRate) / context.sampleRate;
    const when = onFrame(context.currentTime + NOTICE);
    volume.gain.setTargetAtTime(1, when, FADE / 3);
    source.start(when, onFrame(when - origin) % recording.duration);
    voice = { source, volume, origin };
  }

  function keepTime() {
    if (!isOn || !recording || context.state !== 'running') return;
    const origin = pictureOrigin();
    if (voice && Math.abs(voice.origin - origin) <= MOST_DRIFT) return;
    hush();
    join(origin);
  }

  function turn(on) {
    isOn = on;
    horn.setAttribute('aria-pressed', on);
    horn.querySelector('[data-while=on]').setAttribute('display', on ? 'inline' : 'none');
    horn.querySelector('[data-while=off]').setAttribute('display', on ? 'none' : 'inline');
    clearInterval(timer);
    if (on) timer = setInterval(keepTime, 100);
    else hush();
  }

  async function toggle() {
    turn(!isOn);
    if (!isOn) return;
    try {
      loading ??= load();
      await Promise.all([loading, context?.resume()]);
      keepTime();
    } catch (error) {
      turn(false);
      console.error(error);
    }
  }

  horn.addEventListener('click', toggle);
})();
