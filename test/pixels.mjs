#!/usr/bin/env node
// Checks, in Chromium's own pixels, that walkers show, that the roofs hide the rooms, and that the
// stragglers show once the roofs lift. site/src/scene/photos.tests plays the game, and says where
// to look. The photographs are left in tmp/screenshots.
import { execFileSync } from "node:child_process";
import { readFileSync } from "node:fs";
import { inflateSync } from "node:zlib";

const sittings = [
  ":monday, 1280, 800",
  ":tuesday, 900, 640",
  ":wednesday, 900, 640",
  ":thursday, 900, 640",
  ":friday, 740, 360",
  ":saturday, 360, 640",
  ":sunday, 900, 640, is_dark: true",
];

// A pixel has changed if its red, green or blue has moved by this much, out of 255.
const clearChange = 48;

// The shares of a figure's box that change. A figure covers about half of its box.
const leastShown = 0.3;
const mostHidden = 0.02;

function takePhotographs() {
  const lines = sittings.map((sitting) => `photograph(${sitting})`);
  const args = ["eval", "site/src/scene/photos.tests", "-v", "--for", "8m", ...lines];
  return execFileSync("stet", args, { encoding: "utf8", stdio: "pipe" });
}

// Reads the kind of PNG that Chromium writes: eight bits a channel, in color, and not interlaced.
function readPhotograph(name) {
  const file = readFileSync(`tmp/screenshots/${name}.png`);
  const [width, height] = [file.readUInt32BE(16), file.readUInt32BE(20)];
  const channels = { 2: 3, 6: 4 }[file[25]];
  if (file[24] !== 8 || !channels || file[28] !== 0) throw new Error(`can't read ${name}.png`);

  const chunks = [];
  for (let at = 8; at < file.length; at += 12 + file.readUInt32BE(at)) {
    const isData = file.toString("ascii", at + 4, at + 8) === "IDAT";
    if (isData) chunks.push(file.subarray(at + 8, at + 8 + file.readUInt32BE(at)));
  }

  const filtered = inflateSync(Buffer.concat(chunks));
  const stride = width * channels;
  const bytes = new Uint8Array(stride * height);
  const byteAt = (i, y) => (i < 0 || y < 0 ? 0 : bytes[y * stride + i]);
  for (let y = 0; y < height; y++) {
    const row = y * (stride + 1);
    for (let i = 0; i < stride; i++) {
      const [left, up, corner] = [byteAt(i - channels, y), byteAt(i, y - 1), byteAt(i - channels, y - 1)];
      bytes[y * stride + i] = filtered[row + 1 + i] + predict(filtered[row], left, up, corner);
    }
  }

  return (x, y, channel) => bytes[y * stride + x * channels + channel];
}

// PNG's five filters.
function predict(filter, left, up, corner) {
  if (filter < 4) return [0, left, up, (left + up) >> 1][filter];
  const miss = (guess) => Math.abs(left + up - corner - guess);
  return [left, up, corner].reduce((best, guess) => (miss(guess) < miss(best) ? guess : best));
}

const photographs = new Map();

function photograph(name) {
  if (!photographs.has(name)) photographs.set(name, readPhotograph(name));
  return photographs.get(name);
}

function changedShare(photo, empty, [left, top, width, height]) {
  let [changed, all] = [0, 0];
  for (let y = Math.round(top); y < Math.round(top + height); y++) {
    for (let x = Math.round(left); x < Math.round(left + width); x++) {
      const change = [0, 1, 2].map((channel) => Math.abs(photo(x, y, channel) - empty(x, y, channel)));
      if (Math.max(...change) >= clearChange) changed++;
      all++;
    }
  }

  return changed / all;
}

const report = takePhotographs();
const sightings = [...report.matchAll(/^ *((?:shown|hidden) .*)$/gm)].map((match) => {
  const [expected, photo, empty, ...numbers] = match[1].split(" ");
  const [box, tourist] = [numbers.slice(0, 4).map(Number), numbers[4]];
  return { expected, photo, tourist, share: changedShare(photograph(photo), photograph(empty), box) };
});

const faults = sightings
  .filter(({ expected, share }) => !(expected === "shown" ? share >= leastShown : share <= mostHidden))
  .map(({ expected, photo, tourist, share }) =>
    `${photo}.png: tourist ${tourist} should be ${expected}, and ${Math.round(share * 100)}% of their box shows`);

// A sitting that panicked has no sightings, which mustn't pass for having no faults.
const finished = new Set(sightings.map(({ photo }) => photo).filter((photo) => photo.endsWith("-lifted")));
if (finished.size !== sittings.length) faults.push(`not every sitting finished:\n${report}`);
if (!sightings.some(({ expected }) => expected === "hidden")) faults.push("nobody was caught under a roof");

console.log(faults.length > 0 ? faults.join("\n") : `${sightings.length} sightings are as they should be`);
process.exitCode = faults.length > 0 ? 1 : 0;
