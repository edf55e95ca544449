// Whole banks that work with data sets, and the pools that they give.
import server/scenarios
import ./main { check_gift }

test "a regression is worked from the pairs that are shown" with scenarios {
  text = `
    template: study
    versions: 1
    draw: noise 5 values from -2, 3
    require: sum((noise - [3, -2, -2, 3, -2])^2) = 0
    let: hours = [7, 1, 4, 2, 5] to 0 places
    let: scores = 50 + 3.25 * hours + noise to 0 places
    given: Hours of study and scores are {hours, scores}.

    part: corr
    ask: What is the correlation?
    answer: corr(hours, scores) to 3 places
    mistake: gave r squared = corr(hours, scores)^2

    part: slope
    ask: What is the slope?
    answer: slope(hours, scores) to 2 places
    tolerance: 1%
    mistake: swapped x and y = slope(scores, hours)
    restate: The slope is {slope}.

    part: start
    ask: What is the intercept?
    answer: mean(scores) - slope * mean(hours) to 2 places
    mistake: swapped x and y = intercept(scores, hours)

    part: residual
    ask: What is the second student's residual?
    answer: at(scores - (intercept(hours, scores) + slope(hours, scores) * hours), 2) to 2 places
    `
  gift = `
    // Made by quizpool with seed 1.

    $CATEGORY: study/1

    ::study/1/1::[plain]Hours of study and scores are (7, 76), (1, 51), (4, 61), (2, 60), (5, 64).\nWhat is the correlation?\nRound your answer to 3 decimal places. {#0.94500..0.94533}

    ::study/1/2::[plain]Hours of study and scores are (7, 76), (1, 51), (4, 61), (2, 60), (5, 64).\nWhat is the slope?\nRound your answer to 2 decimal places. {#3.5344..3.6059}

    ::study/1/3::[plain]Hours of study and scores are (7, 76), (1, 51), (4, 61), (2, 60), (5, 64).\nThe slope is 3.57.\nWhat is the intercept?\nRound your answer to 2 decimal places. {#48.8300..48.8340}

    ::study/1/4::[plain]Hours of study and scores are (7, 76), (1, 51), (4, 61), (2, 60), (5, 64).\nWhat is the second student's residual?\nRound your answer to 2 decimal places. {#-1.4040..-1.4000}

    `
  check_gift(text, 0, gift)
}

test "expected counts are reworked the long way, and rejected if they're too rough" with scenarios {
  text = `
    template: fit
    versions: 1
    draw: n from 25
    let: seen = [15, 8, n - 23] to 0 places
    let: expected = n * [1 / 2, 1 / 3, 1 / 6] to 1 place
    given: Of {n} seeds, the counts are {seen}, where the ratio 3 to 2 to 1 expects {expected}.
    ask: What is chi-square?
    answer: sum((seen - expected)^2 / expected) to 2 places
    mistake: divided by the counts seen = sum((seen - expected)^2 / seen)

    template: too-rough
    versions: 1
    draw: n from 25
    let: seen = [15, 8, n - 23] to 0 places
    let: expected = n * [1 / 2, 1 / 3, 1 / 6] to 0 places
    given: Of {n} seeds, the counts are {seen}, where the ratio 3 to 2 to 1 expects {expected}.
    ask: What is chi-square?
    answer: sum((seen - expected)^2 / expected) to 2 places
    mistake: divided by the counts seen = sum((seen - expected)^2 / seen)
    `
  gift = `
    // Made by quizpool with seed 1.

    $CATEGORY: fit

    ::fit/1/1::[plain]Of 25 seeds, the counts are 15, 8, 2, where the ratio 3 to 2 to 1 expects 12.5, 8.3, 4.2.\nWhat is chi-square?\nRound your answer to 2 decimal places. {#1.6400..1.6633}

    `
  check_gift(text, 1, gift)
}

test "paired differences, quartiles and an expected value are worked from data sets"
    with scenarios {
  text = `
    template: paired
    versions: 1
    draw: gain 4 values from -0.5, 2.25
    require: at(gain, 1) < 0 and sum(gain) = 6.25
    let: before = [10, 12.5, 9, 14] to 1 place
    let: after = before + gain to 1 place
    let: change = after - before

    part: average
    given: Weights before and after are {before, after}.
    ask: What is the mean change?
    answer: mean(change) to 3 places

    part: t
    ask: What is the paired t statistic?
    answer: mean(change) / (sd(change) / sqrt(count(change))) to 2 places
    tolerance: 1%
    mistake: took them as independent = mean(change) / sqrt((variance(before) + variance(after)) / 4)

    template: quartiles
    versions: 1
    draw: k from 1
    let: heights = 170 + 8 * invnorm(k * [0.9, 0.25, 0.5, 0.02, 0.75, 0.6, 0.4]) to 0 places
    let: ordered = sort(heights)
    ask: What is the interquartile range of {heights}?
    answer: at(ordered, 6) - at(ordered, 2) to 0 places
    mistake: didn't sort = at(heights, 6) - at(heights, 2)

    template: game
    versions: 1
    draw: p from 0.35
    let: wins = [0, 1, 2] to 0 places
    let: chance = binompdf(wins, 2, p) to 3 places
    let: prize = -wins^2 + 2^wins / 8 to 2 places
    ask: Wins, chances and prizes are {wins, chance, prize}. What is the expected prize?
    answer: sum(chance * round(prize, 1)) to 3 places
    `
  gift = `
    // Made by quizpool with seed 1.

    $CATEGORY: paired/1

    ::paired/1/1::[plain]Weights before and after are (10.0, 9.5), (12.5, 14.8), (9.0, 11.3), (14.0, 16.3).\nWhat is the mean change?\nRound your answer to 3 decimal places. {#1.60000..1.60000}

    ::paired/1/2::[plain]Weights before and after are (10.0, 9.5), (12.5, 14.8), (9.0, 11.3), (14.0, 16.3).\nWhat is the paired t statistic?\nRound your answer to 2 decimal places. {#2.2628..2.3086}

    $CATEGORY: quartiles

    ::quartiles/1/1::[plain]What is the interquartile range of 180, 165, 170, 154, 175, 172, 168?\nGive your answer as a whole number. {#10.00..10.00}

    $CATEGORY: game

    ::game/1/1::[plain]Wins, chances and prizes are (0, 0.423, 0.13), (1, 0.455, -0.75), (2, 0.123, -3.50). What is the expected prize?\nRound your answer to 3 decimal places. {#-0.75220..-0.75200}

    `
  check_gift(text, 0, gift)
}

test "data sets with no value, or a hidden rounding that lets a mistake in, are rejected"
    with scenarios {
  text = `
    template: flat-x
    versions: 1
    draw: xs 3 values from 4
    let: ys = [1, 2, 6] to 0 places
    ask: What is the slope for {xs, ys}?
    answer: slope(xs, ys) to 1 place

    template: flat-y-slope
    versions: 1
    draw: ys 3 values from 4
    let: xs = [1, 2, 6] to 0 places
    ask: What is the slope for {xs, ys}?
    answer: slope(xs, ys) to 1 place

    template: flat-y-corr
    versions: 1
    draw: ys 3 values from 4
    let: xs = [1, 2, 6] to 0 places
    ask: What is the correlation for {xs, ys}?
    answer: corr(xs, ys) to 1 place

    template: one-zero
    versions: 1
    let: xs = [1, 0, 6] to 0 places
    ask: What is the first reciprocal of {xs}?
    answer: at(1 / xs, 1) to 1 place

    template: past-the-end
    versions: 1
    let: xs = [1, 2, 6] to 0 places
    ask: What is the fourth of {xs}?
    answer: at(xs, 4) to 0 places

    template: hidden-rounding
    versions: 1
    draw: k from 10
    let: xs = k + [0, 0.4, 0.8] to 1 place
    let: whole = xs to 0 places
    ask: What is the median of {xs}?
    answer: median(xs) to 1 place
    mistake: gave the mean = mean(whole)

    template: on-purpose
    versions: 1
    draw: k from 10
    let: xs = k + [0, 0.4, 0.8] to 1 place
    ask: What is the median of {xs}?
    answer: median(xs) to 1 place
    mistake: gave the mean of whole numbers = mean(round(xs, 0))
    `
  gift = `
    // Made by quizpool with seed 1.

    $CATEGORY: flat-y-slope

    ::flat-y-slope/1/1::[plain]What is the slope for (1, 4), (2, 4), (6, 4)?\nRound your answer to 1 decimal place. {#0.000..0.000}

    $CATEGORY: on-purpose

    ::on-purpose/1/1::[plain]What is the median of 10.0, 10.4, 10.8?\nRound your answer to 1 decimal place. {#10.400..10.400}

    `
  check_gift(text, 1, gift)
}
