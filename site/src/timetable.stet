// For each Sunday tour in order, the draft that's played and the seconds that earn three stars.
// Players' best times depend on these, so they stay as they are even if a demonstration's time
// moves. README.md says how they were set.
pub const entries: List<(Int, Int)> = [
  (1, 31), (5, 38), (3, 26), (9, 43), (7, 31), (28, 35), (3, 46), (3, 29), (2, 50),
  (4, 27), (13, 29), (7, 56), (11, 34), (0, 37), (0, 42), (2, 46), (3, 48), (8, 48),
  (0, 36), (0, 40), (2, 57), (3, 41), (4, 63), (0, 42), (7, 52), (0, 57), (3, 34),
  (16, 47), (3, 48), (1, 39), (5, 43), (3, 42), (5, 36), (7, 53), (10, 29), (9, 42),
  (10, 37), (3, 41), (21, 45), (5, 40), (3, 39), (2, 52), (0, 34), (1, 38), (1, 42),
  (10, 34), (6, 50), (2, 39), (2, 61), (2, 44), (4, 48), (5, 42), (0, 42), (1, 28),
  (16, 45), (26, 52), (2, 26), (6, 62), (0, 51), (3, 40), (3, 36), (11, 39), (3, 38),
  (0, 36), (4, 40), (1, 44), (11, 55), (6, 36), (2, 31), (1, 42), (1, 34), (5, 60),
  (3, 33), (17, 47), (2, 43), (6, 40), (9, 40), (8, 34), (3, 40), (7, 36), (3, 44),
  (0, 31), (6, 37), (5, 50), (8, 38), (4, 49), (4, 32), (2, 43), (0, 33), (19, 38),
  (0, 52), (2, 55), (3, 66), (1, 53), (1, 38), (7, 32), (4, 26), (1, 43), (1, 44),
  (2, 57), (3, 43), (3, 71), (1, 26), (3, 43), (0, 42), (2, 35), (15, 72), (0, 38),
  (1, 33), (1, 50), (5, 53), (7, 38), (1, 46), (1, 42), (7, 33), (8, 54), (5, 47),
  (2, 56), (1, 30), (22, 71), (1, 32), (0, 65), (1, 49), (0, 39), (0, 52), (1, 41),
  (1, 32), (8, 35), (1, 42), (6, 62), (1, 63), (4, 62), (1, 40), (1, 35), (5, 34),
  (1, 35), (0, 26), (3, 37), (7, 38), (4, 54), (0, 44), (2, 53), (1, 39), (3, 41),
  (1, 30), (16, 26), (6, 62), (3, 48), (3, 34), (0, 39), (7, 47), (7, 58), (1, 34),
  (2, 40), (0, 56), (0, 44), (9, 42), (0, 29), (2, 48), (2, 47), (2, 35), (3, 41),
  (0, 45), (1, 37), (1, 41), (14, 45), (5, 27), (4, 47), (5, 44), (0, 25), (0, 49),
  (1, 36), (9, 43), (5, 48), (0, 37), (3, 42), (6, 55), (2, 51), (1, 40), (5, 31),
  (10, 53), (2, 36), (14, 46), (12, 43), (6, 29), (3, 53), (8, 46), (0, 55), (1, 30),
  (1, 28), (8, 30), (9, 38), (1, 47), (4, 61), (8, 51), (8, 54), (7, 33), (0, 40),
  (2, 35), (9, 48), (15, 27), (1, 36), (2, 38), (1, 30), (6, 62), (4, 37), (3, 35),
  (1, 65), (12, 27), (5, 42), (13, 31), (8, 28), (1, 46), (5, 44), (0, 51), (1, 42),
  (27, 29), (0, 38), (0, 39), (7, 60), (2, 36), (1, 52), (7, 45), (0, 32), (3, 39),
  (6, 41), (1, 67), (7, 35), (0, 47), (3, 49), (1, 25), (5, 28), (2, 61), (3, 42),
  (0, 58), (0, 41), (7, 40), (17, 51), (9, 33), (1, 49), (0, 37), (0, 33), (6, 41),
  (6, 30), (3, 56), (3, 39), (0, 59), (6, 39), (12, 28), (10, 44), (10, 53), (4, 46),
  (6, 49), (8, 44), (3, 34), (7, 55), (0, 35), (1, 44), (16, 48), (1, 51), (4, 31),
  (3, 54), (4, 47), (4, 52), (18, 25), (0, 53), (8, 32), (1, 46), (0, 44), (12, 55),
  (2, 48), (3, 43), (8, 38), (10, 61), (7, 48), (3, 34), (2, 75), (1, 55), (4, 38),
  (4, 41), (10, 41), (0, 50), (3, 34), (3, 37), (5, 69), (2, 71), (7, 45), (9, 35),
  (9, 29), (26, 33), (1, 42), (1, 33), (7, 49), (0, 36), (7, 56), (1, 50), (5, 40),
  (3, 55), (4, 28), (7, 35), (17, 38), (12, 43), (2, 46), (12, 42), (4, 37), (6, 39),
  (5, 38), (24, 35), (0, 45), (4, 31), (16, 43), (8, 48), (1, 44), (2, 50), (21, 50),
  (0, 43), (3, 31), (1, 29), (1, 32), (3, 39), (4, 55), (2, 36), (0, 55), (6, 30),
  (4, 47), (17, 50), (3, 38), (15, 50), (1, 38), (2, 42), (9, 57), (7, 42), (2, 35),
  (1, 44), (15, 36), (5, 59), (4, 37), (0, 42), (1, 46), (1, 51), (4, 54), (8, 44),
  (2, 42), (11, 34), (2, 59), (8, 41), (14, 31), (6, 38), (4, 28), (3, 45), (18, 30),
  (21, 34), (21, 27), (0, 46), (4, 36), (3, 36), (3, 52), (0, 44), (0, 29), (0, 50),
  (0, 70), (5, 64), (16, 45), (0, 41), (0, 47), (3, 43), (14, 39), (14, 46), (4, 42),
  (1, 50), (5, 40), (1, 37), (0, 40), (4, 41), (1, 51), (16, 38), (3, 40), (5, 38),
  (4, 34), (0, 28), (9, 33), (9, 34), (14, 49), (0, 25), (0, 56), (1, 47), (5, 39),
  (3, 51), (3, 40), (7, 50), (1, 38), (3, 53), (2, 41), (2, 39), (6, 36), (6, 31),
  (2, 34), (7, 56), (4, 47), (4, 26), (0, 32), (2, 28), (3, 47), (2, 32), (3, 53),
  (0, 55), (4, 34), (6, 46), (1, 30), (1, 28), (19, 45), (14, 43), (0, 26), (11, 28),
  (2, 41), (0, 71), (11, 53), (2, 33), (5, 42), (6, 46), (20, 60), (3, 47), (1, 28),
  (10, 42), (6, 32), (1, 40), (5, 31), (0, 34), (1, 44), (14, 39), (2, 73), (2, 59),
  (5, 37), (8, 54), (20, 32), (5, 63), (4, 40), (0, 31), (5, 40), (5, 29), (12, 35),
  (4, 36), (18, 54), (1, 38), (7, 58), (13, 36), (0, 30), (0, 32), (13, 65), (5, 41),
  (2, 56), (5, 32), (0, 25), (3, 61), (2, 33), (5, 56), (11, 43), (2, 31), (0, 33),
  (9, 45), (1, 62), (0, 34), (15, 48), (2, 36), (6, 35), (4, 69), (1, 43), (2, 42),
  (0, 45), (10, 50), (0, 60), (15, 64), (5, 65), (2, 25), (13, 36), (9, 34), (5, 39),
  (3, 44), (3, 37), (5, 32), (11, 57), (2, 33), (6, 56), (3, 26), (10, 41), (6, 44),
  (9, 43), (3, 47), (17, 62), (0, 56), (8, 44), (5, 31), (5, 47), (13, 30), (6, 37),
  (7, 38), (9, 39), (6, 57), (0, 30), (1, 53), (7, 53), (3, 26), (1, 50), (0, 34),
  (5, 37), (19, 37), (0, 54), (6, 45), (6, 26), (1, 40), (0, 70), (0, 55), (6, 47),
  (18, 30), (8, 32), (3, 44), (5, 50), (1, 35), (3, 57), (7, 49), (0, 59), (20, 39),
  (18, 50), (0, 38), (0, 41), (2, 51), (4, 38), (5, 46), (6, 40), (4, 43), (2, 40),
  (1, 72), (5, 38), (0, 55), (0, 38), (1, 32), (3, 56), (1, 49), (3, 27), (2, 34),
  (1, 40), (0, 49), (21, 47), (2, 63), (1, 62), (0, 44), (6, 52), (4, 27), (3, 53),
  (7, 36), (5, 38), (5, 40), (3, 45), (0, 39), (6, 39), (12, 35), (1, 45), (0, 35),
  (1, 54), (6, 59), (1, 55), (8, 45), (1, 58), (0, 57), (0, 55), (13, 65), (14, 50),
  (3, 40), (5, 58), (8, 30), (1, 56), (3, 52), (1, 25), (10, 32), (7, 55), (27, 57),
  (8, 39), (14, 56), (2, 63), (12, 48), (1, 39), (12, 53), (8, 42), (2, 38), (0, 35),
  (12, 47), (2, 53), (3, 34), (1, 38), (1, 46), (1, 31), (7, 33), (7, 46), (3, 37),
  (23, 37), (8, 45), (13, 42), (0, 33), (6, 40), (1, 39), (2, 28), (7, 32), (3, 40),
  (3, 47), (7, 54), (6, 41), (4, 50), (0, 35), (3, 36), (5, 46), (6, 29), (2, 33),
  (0, 56), (0, 43), (4, 48), (7, 43), (2, 32), (2, 32), (7, 41), (1, 50), (16, 55),
  (1, 51), (6, 37), (9, 43), (0, 42), (3, 66), (9, 43), (2, 32), (2, 60), (17, 38),
  (19, 41), (5, 38), (18, 38), (2, 35), (0, 34), (9, 52), (4, 37), (0, 54), (0, 43),
  (0, 42), (16, 42), (6, 47), (1, 53), (1, 35), (1, 57), (7, 37), (0, 38), (3, 32),
  (6, 32), (7, 46), (0, 26), (0, 50), (3, 43), (0, 61), (6, 25), (3, 41), (7, 31),
  (17, 38), (17, 33), (5, 71), (2, 49), (16, 42), (15, 54), (3, 64), (6, 53), (13, 31),
  (1, 48), (5, 38), (2, 34), (3, 65), (21, 72), (0, 31), (7, 45), (3, 47), (10, 35),
  (6, 38), (15, 49), (0, 47), (4, 48), (2, 46), (17, 46), (1, 27), (1, 36), (0, 58),
  (2, 35), (4, 55), (1, 57), (1, 53), (3, 38), (2, 49), (8, 39), (6, 55), (2, 43),
  (7, 32), (0, 60), (19, 40), (10, 39), (5, 40), (3, 26), (5, 30), (6, 50), (3, 26),
  (4, 45), (5, 29), (5, 28), (0, 36), (0, 33), (0, 30), (0, 44), (0, 45), (1, 35),
  (7, 27), (2, 32), (4, 39), (4, 30), (9, 47), (7, 41), (1, 36), (8, 40), (3, 42),
  (3, 50), (9, 43), (2, 44), (5, 37), (26, 51), (1, 47), (3, 38), (1, 34), (0, 44),
  (5, 30), (0, 39), (22, 31), (5, 61), (16, 41), (12, 34), (1, 40), (0, 48), (8, 42),
  (6, 31), (9, 34), (3, 39), (1, 39), (3, 46), (5, 59), (1, 31), (10, 45), (2, 48),
  (12, 53), (8, 32), (3, 60), (28, 42), (4, 68), (4, 42), (0, 39), (0, 29), (0, 45),
  (2, 55), (2, 54), (1, 27), (3, 51), (7, 47), (28, 53), (13, 42), (7, 57), (5, 40),
  (11, 71), (2, 48), (12, 41), (11, 50), (10, 28), (20, 60), (3, 32), (5, 63), (4, 27),
  (13, 39), (17, 74), (21, 40), (4, 61), (2, 41), (1, 50), (2, 40), (1, 51), (6, 70),
  (15, 48), (10, 57), (10, 47), (0, 51), (24, 54), (8, 46), (1, 39), (2, 43), (5, 45),
  (5, 58), (1, 54), (2, 44), (16, 66), (7, 61), (4, 29), (2, 44), (4, 47), (2, 29),
  (11, 45), (10, 48), (4, 40), (2, 33), (5, 44), (3, 34), (12, 43), (3, 26), (1, 49),
  (1, 72), (1, 33), (0, 43), (10, 37), (0, 27), (0, 48), (2, 49), (11, 49), (4, 37),
  (0, 41), (3, 30), (2, 30), (8, 36), (0, 41), (12, 57), (1, 38), (15, 50), (16, 40),
  (2, 37), (3, 26), (4, 44), (4, 37), (1, 39), (1, 57), (3, 46), (3, 44), (6, 62),
  (6, 34), (16, 28), (29, 57), (7, 29), (3, 39), (9, 46), (1, 50), (11, 51), (4, 32),
  (3, 42), (3, 44), (7, 30), (3, 52), (13, 70), (2, 52), (9, 38), (9, 31), (0, 66),
  (20, 34), (10, 39), (12, 37), (1, 26), (8, 34), (5, 48), (4, 32), (11, 26), (8, 44),
  (1, 46), (4, 43), (0, 69), (6, 51), (1, 37), (1, 54), (13, 33), (3, 45), (5, 48),
  (3, 48), (4, 49), (1, 61), (2, 35), (0, 28), (17, 46), (13, 52), (3, 35), (2, 51),
  (0, 52), (2, 34), (0, 31), (35, 43), (11, 39), (2, 65), (2, 47), (5, 45), (10, 39),
  (3, 65), (11, 38), (2, 54), (23, 50), (0, 27), (7, 30), (6, 42), (9, 40), (5, 42),
  (0, 70), (2, 33), (2, 36), (4, 36), (0, 56), (0, 46), (1, 37), (2, 41), (0, 51),
  (2, 41), (2, 55), (3, 34), (37, 51), (2, 36), (6, 49), (0, 55), (6, 46), (1, 41),
  (4, 31), (9, 27), (16, 26), (5, 44), (4, 48), (0, 33), (6, 43), (9, 34), (12, 60),
  (1, 47), (1, 35), (2, 55), (9, 39), (2, 52), (1, 65), (0, 35), (2, 35), (2, 41),
  (7, 66), (9, 47), (8, 43), (1, 28), (0, 39), (4, 64), (0, 45), (1, 28), (5, 35),
  (5, 35), (2, 41), (9, 33), (4, 32), (1, 26), (4, 42), (0, 28), (2, 31), (1, 40),
  (13, 27), (0, 35), (5, 32), (0, 45), (4, 50), (6, 34), (2, 47), (2, 42), (1, 57),
  (8, 57), (6, 42), (12, 51), (3, 30), (34, 60), (12, 42), (0, 67), (9, 27), (1, 40),
  (6, 45), (0, 39), (16, 39), (12, 52), (7, 39), (11, 48), (18, 35), (4, 53), (5, 36),
  (2, 50), (0, 42), (4, 36), (9, 45), (0, 49), (4, 60), (16, 44), (5, 42), (4, 52),
  (4, 51), (3, 26), (10, 38), (3, 42), (0, 45), (1, 29), (1, 45), (16, 42), (2, 36),
]
