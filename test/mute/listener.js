// Plays the page with its sound going to a recording, and posts a list of the faults in that.
// The frames and the recording keep to one clock, which moves only when this says so.

// At this rate, the recording can be paused at any hundredth of a second.
const sampleRate = 12800;
const recorder = new OfflineAudioContext(2, 130 * sampleRate, sampleRate);
window.AudioContext = function () { return recorder; };

// When each tone was set to start, in the order that they were made.
const tones = [];
const startTone = OscillatorNode.prototype.start;
OscillatorNode.prototype.start = function (start) {
  tones.push(start);
  startTone.call(this, start);
};

let waitingForFrame = [];
window.requestAnimationFrame = (callback) => waitingForFrame.push(callback);

let recording;
const settle = (ms = 0) => new Promise((resolve) => setTimeout(resolve, ms));

// Lets this many seconds pass, and then gives the page a frame.
async function frame(seconds = 0.2) {
  const paused = recorder.suspend(recorder.currentTime + seconds - 0.005);
  if (recording) recorder.resume(); else recording = recorder.startRendering();
  await paused;
  for (const callback of waitingForFrame.splice(0)) callback(recorder.currentTime * 1000);
  await settle();
}

async function stand(seconds) {
  for (let i = 0; i < seconds * 5; i++) await frame();
}

const textOf = (selector) => document.querySelector(selector)?.textContent ?? "";

function setKey(code, isDown) {
  const key = code.replace(/^Key(.)/, (_, letter) => letter.toLowerCase());
  const event = new KeyboardEvent(isDown ? "keydown" : "keyup", { key, code, bubbles: true });
  document.querySelector("main").dispatchEvent(event);
}

function press(code) {
  setKey(code, true);
  setKey(code, false);
}

// One frame of walking after the bird, by what the caption says of it.
async function follow() {
  const whereabouts = textOf("#whereabouts");
  setKey("ArrowUp", whereabouts.includes("ahead"));
  setKey("ArrowLeft", whereabouts.includes("left"));
  setKey("ArrowRight", /right|behind/.test(whereabouts));
  await frame();
  for (const code of ["ArrowUp", "ArrowLeft", "ArrowRight"]) setKey(code, false);
}

const mutings = [];

// Turns the sound off for a while, in the middle of the sound that's named.
async function mute(sound, seconds) {
  const off = recorder.currentTime;
  press("KeyM");
  await frame(seconds);
  press("KeyM");
  mutings.push({ sound, off, on: recorder.currentTime, oldTones: tones.length });
}

async function play() {
  while (!document.querySelector(".welcome button")) await settle(20);
  document.querySelector(".welcome button").click();
  await frame();

  // She notes an impala at once, and its chime has a second note to come.
  while (textOf(".count") === "0") await frame();
  await frame(0.1);
  await mute("an animal's chime", 0.2);

  // The grunt that ends her call isn't due until after she has unmuted.
  press("KeyC");
  await frame();
  await mute("her call", 0.2);

  // On the way, she cuts off the chatter at various points, and for various times. In woodland 15,
  // 233 m leaves her about 10 m from the nest.
  for (let i = 0, heard = tones.length; parseInt(textOf("#walked")) < 233; ) {
    await follow();
    if (tones.length < heard + 20) continue;
    await frame(0.02 + 0.04 * (i % 5));
    await mute("the chatter", [0.02, 0.12, 0.2][i++ % 3]);
    heard = tones.length;
  }

  await stand(6);
  await mute("the hum", 0.5);
  await stand(6);
  await mute("the hum", 5);
  await stand(3);

  while (!textOf(".discovery")) await follow();
  await frame();
  await mute("the chime for the bees", 0.2);
  await stand(3);
}

function faultsIn(buffer) {
  const isSounding = (from, to) => [0, 1].some((channel) =>
    buffer.getChannelData(channel).subarray(from * sampleRate, to * sampleRate).some((level) => level !== 0));

  return mutings.flatMap(({ sound, off, on, oldTones }) => {
    const next = Math.min(...tones.slice(oldTones));
    return [
      [!isSounding(off - 0.1, off), "wasn't sounding, so it wasn't tested"],
      [isSounding(off + 0.1, on), "went on after Mute"],
      [isSounding(Math.max(on, off + 0.1), next), "came back after Unmute"],
      [!isSounding(next, next + 0.1), "was followed by a sound that wasn't heard"],
    ].filter(([isFault]) => isFault).map(([, fault]) => `At ${off.toFixed(2)} s, ${sound} ${fault}.`);
  });
}

play()
  .then(() => recorder.resume())
  .then(async () => faultsIn(await recording))
  .catch((error) => [`At ${recorder.currentTime} s, the outing broke off: ${error}`])
  .then((faults) => fetch("/", { method: "POST", body: JSON.stringify(faults) }));
