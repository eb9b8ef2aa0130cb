// Packs the largest life by hand, as the comment in packing.stet describes.
import { crc32 } from "node:zlib";

const rows = [5, 7, 9, 10, 11, 8, 6];

// Pip clucks on every beat. All the other chalk comes and goes on alternate beats, but is never
// under a hen, and every setting changes on every beat. It ends with just Pip's chalk, at 150.
export function busiestLife(beats) {
  const bytes = [1, 0, 0, beats >> 8, beats & 255];
  let before = Array(66).fill(0);
  for (let number = 0; number <= beats; number++) {
    const odd = (beats - number) % 2;
    const row = (length, hen) => Array.from({ length }, (_, step) => (hen === 0 ? 1 : odd * (step !== number % length)));
    const parts = [...rows.flatMap(row), ...Array(9).fill(odd), 90 + odd];
    for (const [tag, value] of parts.entries()) if (value !== before[tag]) bytes.push(tag, value);
    bytes.push(66 + 24);
    before = parts;
  }
  const sealed = Buffer.concat([Buffer.from(bytes), Buffer.alloc(4)]);
  sealed.writeUInt32BE(crc32(Buffer.from(bytes)), bytes.length);
  return sealed.toString("base64url");
}
