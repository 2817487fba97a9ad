// Jobs as the page saves them.

export const jobOf = (count, rowAt, kerf = 4) => ({
  kerf,
  next_id: count,
  rows: Array.from({ length: count }, (_, id) => {
    const { length, width, ...rest } = rowAt(id);
    return { id, length: `${length}`, width: `${width}`, ...rest };
  }),
});

// These two are slow to search.
export const staircase = jobOf(26, () => ({ length: 1100, width: 320 }));

export const slowJob = jobOf(26, (id) => ({
  length: 300 + 17 * id,
  width: 250 + 7 * id,
  vein: "either",
  is_mirrored: true,
}));
